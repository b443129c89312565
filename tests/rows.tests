// A short way to write lists and results. `c30@1.1` is key c with value 30, from list 1,
// position 1. The value x is a deletion marker. In a list, `c30/5` has expired at time 5 and later.
import tournament { Combined, Merged, Source }

pub data Row { key: Text, value: Int? = none, expires_at: Int? = none }

pub fn by_letter(a: Row, b: Row) -> Bool { a.key < b.key }

pub fn is_marker(row: Row) -> Bool { row.value is none }

pub fn has_expired(row: Row, now: Int) -> Bool { row.expires_at is some(time) and time <= now }

pub fn key(letter: Str) -> Row { Row { key: letter } }

fn parse_row(word: Str) -> Row {
  (value, time) = word[1..].cut('/')
  Row { key: word[..1], value: value.to_int(), expires_at: time?.to_int() }
}

pub fn rows(lists: [Str]) -> List<List<Row>> { lists.map(list => list.words().map(parse_row)) }

pub fn three_lists() -> List<List<Row>> { rows(["a1 b2 c3 e5", "bx c30 c31 f6", "c300 dx ex g7"]) }

fn describe(row: Row, sources: [Source]) -> Text {
  value = if row.value is some(number) { "{number}" } else { "x" }
  places = sources.map(source => "{source.list}.{source.position}").join(",")
  "{row.key}{value}@{places}"
}

pub fn show(piece: [Merged<Row>]) -> Text {
  piece.map(each => describe(each.item, [each.source])).join(" ")
}

pub fn show_combined(piece: [Combined<Row>]) -> Text {
  piece.map(each => describe(each.item, each.sources)).join(" ")
}

pub data Negative { value: Int }

pub fn sum(edit total: Row, next: Row) {
  value = next.value else panic("a marker was summed")
  if value < 0 { fail Negative { value } }
  total.value = total.value.map(so_far => so_far + value)
}
