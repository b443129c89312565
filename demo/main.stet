// Merges three days of a warehouse's stock records, each sorted by part, in each of the three ways.
// Then reads some of them a page at a time, and leaves out those that have expired.
// Last, it merges two indexes, with a combining function that makes a merge of its own.
import tournament { Source }

// A record with no count says that the part is no longer stocked. Some are only good until a day.
data Record { part: Text, count: Int?, last_day: Int? = none }

const days: List<Text> = ["monday", "tuesday", "wednesday"]
const page_size = 3

fn by_part(a: Record, b: Record) -> Bool { a.part < b.part }

fn is_deleted(record: Record) -> Bool { record.count is none }

fn has_expired(record: Record, today: Int) -> Bool { record.last_day is some(day) and day < today }

fn keep_peak(edit peak: Record, next: Record) {
  if next.count is some(n) { peak.count = max(n, peak.count else n) }
}

fn describe(record: Record, sources: [Source]) -> Text {
  count = if record.count is some(n) { "{n}" } else { "deleted" }
  places = sources.map(source => "{days[source.list]}[{source.position}]").join(", ")
  "  {record.part} {count}, from {places}"
}

fn main() {
  // The oldest list comes first.
  lists: List<List<Record>> = [
    [Record { part: "bolt", count: 40 }, Record { part: "nut", count: 15 }],
    [Record { part: "bolt", count: none }, Record { part: "nut", count: none }],
    [Record { part: "nut", count: 8, last_day: 4 }, Record { part: "washer", count: 70 }],
  ]

  Console.print("Every record:")
  for merged in tournament.keep_all(lists, by_part) {
    Console.print(describe(merged.item, [merged.source]))
  }

  Console.print("In stock now:")
  for merged in tournament.keep_newest(lists, by_part, is_deleted) {
    Console.print(describe(merged.item, [merged.source]))
  }

  Console.print("The most that was ever in stock:")
  for peak in tournament.combine(lists, by_part, keep_peak) {
    Console.print(describe(peak.item, peak.sources))
  }

  Console.print("With a list that isn't sorted:")
  _ = tournament.keep_all([lists[0], lists[2].reversed()], by_part) catch unsorted {
    Console.print("  {unsorted}")
  }

  show_reads(lists)
  show_inner_merge()
}

fn show_reads(lists: [List<Record>]) {
  prepared = tournament.prepare(lists, by_part)
  nut = Record { part: "nut", count: none }  // In a bound, only the part counts.

  var records = prepared.keep_all(:included(nut), :open), number = 0
  loop {
    page = records.next(page_size)
    number += 1
    Console.print("Every record from nut on, page {number}:")
    for merged in page { Console.print(describe(merged.item, [merged.source])) }
    if page.size < page_size { break }
  }

  Console.print("The first part after nut that's in stock:")
  var stock = prepared.keep_newest(:excluded(nut), :open, is_deleted)
  for merged in stock.next(1) { Console.print(describe(merged.item, [merged.source])) }

  Console.print("The most nuts that were ever in stock:")
  var peaks = prepared.combine(:included(nut), :included(nut))
  for peak in peaks.next(1, keep_peak) { Console.print(describe(peak.item, peak.sources)) }

  for today in 4..=5 {
    Console.print("In stock on day {today}, by the records that are still good:")
    var good = prepared.keep_newest(:open, :open, is_deleted, has_expired(_, today))
    for merged in good.next(page_size) { Console.print(describe(merged.item, [merged.source])) }
  }
}

// A line of a catalog's index.
data Term { part: Text, pages: List<Int> }

fn by_term(a: Term, b: Term) -> Bool { a.part < b.part }

fn merge_pages(edit total: Term, next: Term) {
  merged = tournament.keep_all([copy total.pages, next.pages], (a, b) => a < b)
  total.pages = merged.map(page => page.item)
}

fn show_inner_merge() {
  indexes: List<List<Term>> = [
    [Term { part: "bolt", pages: [1, 7] }, Term { part: "nut", pages: [1, 2] }],
    [Term { part: "bolt", pages: [4] }, Term { part: "nut", pages: [3, 4, 0] }],
  ]

  Console.print("The first line of two indexes:")
  prepared = tournament.prepare(indexes, by_term)
  var terms = prepared.combine(:open, :open)
  for term in terms.next_merging(1, merge_pages) {
    Console.print("  {term.item.part} {term.item.pages}")
  }

  Console.print("All of them, though one line's pages aren't sorted:")
  _ = tournament.combine_merging(indexes, by_term, merge_pages) catch problem {
    Console.print("  {problem}")
  }
}
