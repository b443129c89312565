// Lets one test try each of the three kinds of read.
import tournament { Bound, CombineRead, KeepAllRead, KeepNewestRead, Merged, Prepared }
import ./helpers { nothing_is_a_marker }
import ./model { Merge }

pub type AnyRead<T> =
  | keep_all(KeepAllRead<T>)
  | keep_newest(KeepNewestRead<T>)
  | combine(CombineRead<T>)

pub fn start_read<T>(
  merge: Merge,
  prepared: Prepared<T>,
  start: Bound<T> = :open,
  end: Bound<T> = :open,
  take is_expired: (fn(T) -> Bool)? = none,
  take is_deletion: fn(T) -> Bool = nothing_is_a_marker,
) -> AnyRead<T> {
  from prepared

  match merge {
    :keep_all => :keep_all(prepared.keep_all(start, end, is_expired))
    :keep_newest => :keep_newest(prepared.keep_newest(start, end, is_deletion, is_expired))
    :combine => :combine(prepared.combine(start, end, is_expired))
  }
}

// A combining read gives each key's oldest entry, with that one's source.
pub fn AnyRead.next<T: Copy>(edit self, count: Int) -> List<Merged<T>> {
  match edit self {
    :keep_all(reading) => reading.next(count)
    :keep_newest(reading) => reading.next(count)
    :combine(reading) => reading
      .next(count, (edit _, _) => {})
      .map(each => Merged { item: each.item, source: each.sources[0] })
  }
}

// Reads to the end, in pieces of one size.
pub fn AnyRead.finish<T: Copy>(edit self, size: Int) {
  while @next(size).size == size {}
}
