// Plain, slow versions of the merges, written from the spec, and the inputs to compare them on.
import tournament { Merged, Source }

// With so few keys, generated lists have many ties.
pub type Key = Int where 0 <= it <= 5

pub data Entry { key: Key, value: u8 = 0 }

pub fn by_key(a: Entry, b: Entry) -> Bool { a.key < b.key }

pub fn at(list: Size, position: Size) -> Source { Source { list, position } }

pub fn each_sorted(lists: [List<Entry>]) -> List<List<Entry>> {
  lists.map(list => list.sorted_by(entry => entry.key))
}

// The lists joined end to end, and then sorted by std's stable sort.
pub fn stable_sort(lists: [List<Entry>]) -> List<Merged<Entry>> {
  var joined = List<Merged<Entry>>()
  for list, entries in lists {
    for position, item in entries { joined.push(Merged { item, source: at(list, position) }) }
  }

  joined.sorted_by(each => each.item.key)
}
