// What the claims of every module say of lists, their entries and their order.
//
// This folder has the terms that the package's claims are written in, and proofs/ has the lemmas.
// Each other file here is a part of the module that it serves, so that it can see private fields,
// and so that an importer finds the terms for a merge's result in `tournament`.

import ../source { Source }

// Whether the lists have an item at this source.
pub spec fn is_in<T>(lists: [List<T>], source: Source) -> Bool {
  source.list < lists.size and source.position < lists[source.list].size
}

// Whether `a` is ahead of `b` when the lists are joined end to end.
pub spec fn is_older(a: Source, b: Source) -> Bool {
  a.list < b.list or (a.list == b.list and a.position < b.position)
}

// Whether a stable sort puts the item at `a` ahead of the one at `b`.
pub spec fn precedes<T>(lists: [List<T>], a: Source, b: Source, before: fn(T, T) -> Bool) -> Bool {
  is_in(lists, a)
    and is_in(lists, b)
    and if is_older(a, b) {
      not before(lists[b.list][b.position], lists[a.list][a.position])
    } else {
      before(lists[a.list][a.position], lists[b.list][b.position])
    }
}

// Whether the items at two sources have equal keys.
pub spec fn have_equal_keys<T>(
  lists: [List<T>],
  a: Source,
  b: Source,
  before: fn(T, T) -> Bool,
) -> Bool {
  is_in(lists, a)
    and is_in(lists, b)
    and not before(lists[a.list][a.position], lists[b.list][b.position])
    and not before(lists[b.list][b.position], lists[a.list][a.position])
}

// Whether the lists have an item here, and no newer one with an equal key.
pub spec fn is_newest<T>(lists: [List<T>], source: Source, before: fn(T, T) -> Bool) -> Bool {
  is_in(lists, source) and every other: Source {
    if is_older(source, other) { not have_equal_keys(lists, source, other, before) }
  }
}

// Whether the comparison is a strict weak order, as any sort needs it to be.
pub spec fn is_valid_order<T>(before: fn(T, T) -> Bool) -> Bool {
  (every a: T {
    every b: T { not (before(a, b) and before(b, a)) }
  })
    and every a: T {
      every b: T {
        every c: T { not before(a, c) or before(a, b) or before(b, c) }
      }
    }
}

// Whether no item comes before the previous one.
pub spec fn is_in_order<T>(items: [T], before: fn(T, T) -> Bool) -> Bool {
  every position in 1..items.size { not before(items[position], items[position - 1]) }
}

pub spec fn are_sorted<T>(lists: [List<T>], before: fn(T, T) -> Bool) -> Bool {
  every items in lists { is_in_order(items, before) }
}

// What a merge needs if its result is to be in order.
pub spec fn can_merge<T>(lists: [List<T>], before: fn(T, T) -> Bool) -> Bool {
  is_valid_order(before) and are_sorted(lists, before)
}

// Whether the lists have an item here that hasn't expired. With no test, none has.
pub spec fn is_live<T>(lists: [List<T>], source: Source, is_expired: (fn(T) -> Bool)?) -> Bool {
  is_in(lists, source) and match is_expired {
    some(has_expired) => not has_expired(lists[source.list][source.position])
    none => true
  }
}

// Whether these are all the live entries that have some key, and no others, oldest first.
pub spec fn is_whole_key<T>(
  sources: [Source],
  lists: [List<T>],
  before: fn(T, T) -> Bool,
  is_expired: (fn(T) -> Bool)?,
) -> Bool {
  sources.size >= 1
    and sources.strictly_sorted(is_older)
    and is_in(lists, sources[0])
    and every source: Source {
      sources.has(source)
        == (have_equal_keys(lists, sources[0], source, before)
          and is_live(lists, source, is_expired))
    }
}

// Whether the item's key comes strictly before that of the entry at this source.
pub spec fn is_ahead_of<T>(
  item: T,
  source: Source,
  lists: [List<T>],
  before: fn(T, T) -> Bool,
) -> Bool {
  is_in(lists, source) and before(item, lists[source.list][source.position])
}
