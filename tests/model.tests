// Plain, slow versions of the merges, written from the spec, and the inputs to compare them on.
import tournament { Bound, Combined, Merged, Source }

// With so few keys, generated lists have many ties.
pub type Key = Int where 0 <= it <= 5

pub data Entry { key: Key, value: u8 = 0, is_deletion: Bool = false }

pub type Merge = keep_all | keep_newest | combine

pub fn by_key(a: Entry, b: Entry) -> Bool { a.key < b.key }

pub fn is_deletion(entry: Entry) -> Bool { entry.is_deletion }

pub fn at(list: Size, position: Size) -> Source { Source { list, position } }

pub fn each_sorted(lists: [List<Entry>]) -> List<List<Entry>> {
  lists.map(list => list.sorted_by(entry => entry.key))
}

// The lists joined end to end, and then sorted by std's stable sort.
pub fn stable_sort(lists: [List<Entry>]) -> List<Merged<Entry>> {
  var joined = List<Merged<Entry>>()
  for list, entries in lists {
    for position, item in entries { joined.push(Merged { item, source: at(list, position) }) }
  }

  joined.sorted_by(each => each.item.key)
}

// For each key, the first entry that a search from the newest to the oldest finds.
pub fn newest_entries(lists: [List<Entry>]) -> List<Merged<Entry>> {
  var found = Map<Key, Merged<Entry>>()
  for list, entries in reverse lists {
    for position, item in reverse entries {
      if not found.has(item.key) {
        found[item.key] = Merged { item, source: at(list, position) }
      }
    }
  }

  found.values().sorted_by(each => each.item.key)
}

// The result depends on the order of the values, and on how often each is mixed in.
pub fn mix(total: u8, next: u8) -> u8 { total *% 31 +% next +% 1 }

// For each key, its oldest entry with the later ones' values mixed in. Expired ones are left out.
pub fn mixed_entries(lists: [List<Entry>], expiry: Expiry = [false; 3]) -> List<Combined<Entry>> {
  live = stable_sort(lists).filter(each => not is_expired(each.item, expiry))
  live.chunks_by(each => each.item.key).map(group => {
    var item = copy group[0].item
    for later in group[1..] { item.value = mix(item.value, later.item.value) }
    Combined { item, sources: group.map(each => each.source) }
  })
}

pub fn is_within(entry: Entry, start: Bound<Entry>, end: Bound<Entry>) -> Bool {
  has_started = match start {
    :included(bound) => entry.key >= bound.key
    :excluded(bound) => entry.key > bound.key
    :open => true
  }

  has_started and match end {
    :included(bound) => entry.key <= bound.key
    :excluded(bound) => entry.key < bound.key
    :open => true
  }
}

// Says which entries have expired, by their values. That may be none of them, or all.
pub type Expiry = [Bool; 3]

pub fn is_expired(entry: Entry, expiry: Expiry) -> Bool { expiry[entry.value % 3] }

// With so few results in a piece, a read has many.
pub type PieceSize = Int where 0 <= it <= 4

// The results cut into pieces of these sizes. Once they run out, the pieces are short or empty.
pub fn cut<T: Copy>(results: [T], sizes: [Int]) -> List<List<T>> {
  var pieces = List<List<T>>(), done = 0
  for size in sizes {
    piece = copy results[done..].first_items(size)
    done += piece.size
    pieces.push(piece)
  }

  pieces
}

// The drawn sizes, then one that takes the rest, and one more.
pub fn to_the_end(sizes: [PieceSize]) -> List<Int> {
  sizes.map(size => Int(size)) + [Int.max_value(), 1]
}
