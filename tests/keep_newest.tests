import tournament { Merged, Source, Unsorted, keep_newest }
import ./model { Entry, Key, at, by_key, each_sorted, is_deletion, newest_entries }

fn put(key: Key) -> Entry { Entry { key } }
fn deletion(key: Key) -> Entry { Entry { key, is_deletion: true } }

fn live(lists: [List<Entry>]) -> List<Merged<Entry>> { keep_newest(lists, by_key, is_deletion) }

fn survivors(lists: [List<Entry>]) -> List<Source> { live(lists).map(each => each.source) }

test "the last list that has a key wins it" {
  expect survivors([[put(1), put(2)], [put(1), put(3)], [put(3)]]) == [at(1, 0), at(0, 1), at(2, 0)]
}

test "a marker hides the older entries for its key, and no others" {
  expect survivors([[put(1), put(2)], [put(2), put(3)], [deletion(2)]]) == [at(0, 0), at(1, 1)]
}

test "a marker doesn't hide an entry from a newer list" {
  expect survivors([[put(1)], [deletion(1)], [put(1)]]) == [at(2, 0)]
}

test "a marker with nothing to hide doesn't come out" {
  expect survivors([[deletion(1)], [deletion(1), deletion(2)]]).is_empty()
}

test "in one list, the later position is newer" {
  expect survivors([[put(1), deletion(1), deletion(2), put(2)]]) == [at(0, 3)]
}

test "an unsorted list is reported, even if all of it is hidden" {
  expect live([[put(2), put(1)], [deletion(1), deletion(2)]]) fails Unsorted {
    list: 0,
    position: 1,
  }
}

test "each key has its newest entry, unless that's a marker" (drawn: List<List<Entry>>) {
  lists = each_sorted(drawn)
  expect live(lists) == newest_entries(lists).filter(each => not each.item.is_deletion)
}
