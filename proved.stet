// This file is only here for its proofs, and the package's users can't import it.
//
// A generic function is proved for the types and functions that it's given, so these calls give
// each merge a record that's compared by one of its fields.
import ./tournament { Combined, Merged }

pub data Entry { key: Int, value: Int, is_deletion: Bool }

fn by_key(a: Entry, b: Entry) -> Bool { a.key < b.key }

pub fn keep_all(lists: [List<Entry>]) -> List<Merged<Entry>> { tournament.keep_all(lists, by_key) }

pub fn keep_newest(lists: [List<Entry>]) -> List<Merged<Entry>> {
  tournament.keep_newest(lists, by_key, entry => entry.is_deletion)
}

pub fn combine(lists: [List<Entry>]) -> List<Combined<Entry>> {
  tournament.combine(lists, by_key, (edit total, next) => total.value +%= next.value)
}
