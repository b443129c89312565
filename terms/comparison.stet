// What the claims say of the checks in comparison.stet.

part of comparison

// Whether these are two of the lists' items in order, or none if no keys are seen to differ.
pub spec fn is_pair_for<T>(pair: OrderedPair?, lists: [List<T>], before: fn(T, T) -> Bool) -> Bool {
  match pair {
    some((low, high)) => is_before(lists, low, high, before)
    none => not shows_a_difference(lists, before)
  }
}

// Whether the comparison puts no list's first item before itself, and if some keys are seen to
// differ, gives every item a place.
//
// That's always so for `<` on Ints, which is why the prover calls the claims that say it "empty".
// They do their work in proofs/misuse.stet and proofs/floats.stet.
pub spec fn shows_no_misuse<T>(lists: [List<T>], before: fn(T, T) -> Bool) -> Bool {
  (every items in lists { items.is_empty() or not before(items[0], items[0]) })
    and if shows_a_difference(lists, before) { have_places(lists, before) }
}

// Whether there are two items such that every item comes after one or before the other, as a NaN
// never does.
spec fn have_places<T>(lists: [List<T>], before: fn(T, T) -> Bool) -> Bool {
  any low: Source {
    any high: Source { are_placed_by(lists, low, high, before) }
  }
}

spec fn are_placed_by<T>(
  lists: [List<T>],
  low: Source,
  high: Source,
  before: fn(T, T) -> Bool,
) -> Bool {
  is_in(lists, low) and is_in(lists, high) and every items in lists {
    every item in items {
      before(lists[low.list][low.position], item) or before(item, lists[high.list][high.position])
    }
  }
}

// Whether, with the lists joined end to end, some key differs from the very first or the previous.
pub spec fn shows_a_difference<T>(lists: [List<T>], before: fn(T, T) -> Bool) -> Bool {
  any a: Source {
    any b: Source {
      is_tried_with(lists, a, b) and not have_equal_keys(lists, a, b, before)
    }
  }
}

// Whether the lists have both items, and `a` is the very first or the one just ahead of `b`.
spec fn is_tried_with<T>(lists: [List<T>], a: Source, b: Source) -> Bool {
  is_in(lists, b) and (is_very_first(lists, a) or is_just_ahead(lists, a, b))
}

spec fn is_very_first<T>(lists: [List<T>], source: Source) -> Bool {
  is_in(lists, source)
    and source.position == 0
    and every list in 0..source.list { lists[list].size == 0 }
}

spec fn is_just_ahead<T>(lists: [List<T>], a: Source, b: Source) -> Bool {
  is_in(lists, a)
    and b.list <= lists.size
    and if a.list == b.list {
      a.position + 1 == b.position
    } else {
      a.list < b.list
        and a.position + 1 == lists[a.list].size
        and b.position == 0
        and every list in a.list + 1..b.list { lists[list].size == 0 }
    }
}

spec fn is_before<T>(lists: [List<T>], a: Source, b: Source, before: fn(T, T) -> Bool) -> Bool {
  is_in(lists, a)
    and is_in(lists, b)
    and before(lists[a.list][a.position], lists[b.list][b.position])
}

// Whether no item ahead of `end` differs from the very first or the previous, and `first` and
// `previous` are those that the item at `end` has to meet.
spec fn has_searched<T>(
  lists: [List<T>],
  end: Source,
  first: Source,
  previous: Source,
  before: fn(T, T) -> Bool,
) -> Bool {
  opaque

  is_very_first(lists, first)
    and (if is_older(first, end) { is_just_ahead(lists, previous, end) } else { previous == first })
    and every a: Source {
      every b: Source {
        if is_older(b, end) and is_tried_with(lists, a, b) { have_equal_keys(lists, a, b, before) }
      }
    }
}
