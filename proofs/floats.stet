// What happens to float keys, which may be NaN.

part of proved

pub data Reading { key: F64, is_deletion: Bool }

fn plain_less(a: Reading, b: Reading) -> Bool { a.key < b.key }

// With a plain `<`, no merge accepts a NaN if it can see two keys that differ.
pub fn keep_all_floats(lists: [List<Reading>]) -> List<Merged<Reading>> {
  claim if succeeds and shows_a_difference(lists, plain_less) { has_no_nan(lists) }

  tournament.keep_all(lists, plain_less)
}

pub fn keep_newest_floats(lists: [List<Reading>]) -> List<Merged<Reading>> {
  claim if succeeds and shows_a_difference(lists, plain_less) { has_no_nan(lists) }

  tournament.keep_newest(lists, plain_less, reading => reading.is_deletion)
}

pub fn combine_floats(lists: [List<Reading>]) -> List<Combined<Reading>> {
  claim if succeeds and shows_a_difference(lists, plain_less) { has_no_nan(lists) }

  tournament.combine(lists, plain_less, (edit _, _) => {})
}

// Whatever `add` makes of a key, even NaN, the keys that come back strictly rise.
pub fn combine_floats_with_any_add(
  lists: [List<Reading>],
  new_key: F64,
) -> List<Combined<Reading>> {
  claim if succeeds {
    every at in 1..result.size { result[at - 1].item.key < result[at].item.key }
  }

  tournament.combine(lists, plain_less, (edit total, _) => total.key = new_key)
}

spec fn has_no_nan(lists: [List<Reading>]) -> Bool {
  every readings in lists {
    every reading in readings { not reading.key.is_nan() }
  }
}

// The comparison that the README gives for keys that may be NaN.
fn nan_last(a: Reading, b: Reading) -> Bool {
  a.key < b.key or (b.key.is_nan() and not a.key.is_nan())
}

// It's a consistent order, so all of the merges' claims apply.
claim is_valid_order(nan_last)

// An entry is only lost to a newer one with the same number, or a NaN to a NaN.
pub fn keep_newest_with_nan_last(lists: [List<Reading>]) -> List<Merged<Reading>> {
  claim never panics
  claim if succeeds {
    every here: Source {
      if is_in(lists, here) and times_in(result, here) == 0 {
        lists[here.list][here.position].is_deletion or any newer: Source {
          is_in(lists, newer)
            and is_older(here, newer)
            and is_same_key(
              lists[here.list][here.position].key,
              lists[newer.list][newer.position].key,
            )
        }
      }
    }
  }

  tournament.keep_newest(lists, nan_last, reading => reading.is_deletion)
}

// The numbers come out in order, and then the NaNs.
pub fn keep_all_with_nan_last(lists: [List<Reading>]) -> List<Merged<Reading>> {
  claim never panics
  claim if succeeds {
    every at in 1..result.size {
      result[at].item.key.is_nan() or result[at - 1].item.key <= result[at].item.key
    }
  }

  tournament.keep_all(lists, nan_last)
}

// A number is only combined with the same number, and a NaN with a NaN.
pub fn combine_with_nan_last(lists: [List<Reading>]) -> List<Combined<Reading>> {
  claim never panics
  claim if succeeds {
    every each in result {
      every source in each.sources {
        is_in(lists, source) and is_same_key(lists[source.list][source.position].key, each.item.key)
      }
    }
  }

  tournament.combine(lists, nan_last, (edit _, _) => {})
}

spec fn is_same_key(a: F64, b: F64) -> Bool { a == b or (a.is_nan() and b.is_nan()) }

pub type Number = F64 where not it.is_nan()
pub data Sample { key: Number, is_deletion: Bool }

fn is_less(a: Sample, b: Sample) -> Bool { a.key < b.key }

// Where there's no NaN, a plain `<` is a consistent order too, and sets off no check.
claim is_valid_order(is_less)

pub fn keep_newest_numbers(lists: [List<Sample>]) -> List<Merged<Sample>> {
  claim never panics

  tournament.keep_newest(lists, is_less, sample => sample.is_deletion)
}
