// Merges three days of a warehouse's stock records, each sorted by part, in each of the three ways.
import tournament { Source }

// A record with no count says that the part is no longer stocked.
data Record { part: Text, count: Int? }

const days: List<Text> = ["monday", "tuesday", "wednesday"]

fn by_part(a: Record, b: Record) -> Bool { a.part < b.part }

fn describe(record: Record, sources: [Source]) -> Text {
  count = if record.count is some(n) { "{n}" } else { "deleted" }
  places = sources.map(source => "{days[source.list]}[{source.position}]").join(", ")
  "  {record.part} {count}, from {places}"
}

fn main() {
  // The oldest list comes first.
  lists: List<List<Record>> = [
    [Record { part: "bolt", count: 40 }, Record { part: "nut", count: 15 }],
    [Record { part: "bolt", count: none }, Record { part: "nut", count: none }],
    [Record { part: "nut", count: 8 }, Record { part: "washer", count: 70 }],
  ]

  Console.print("Every record:")
  for merged in tournament.keep_all(lists, by_part) {
    Console.print(describe(merged.item, [merged.source]))
  }

  Console.print("In stock now:")
  for merged in tournament.keep_newest(lists, by_part, record => record.count is none) {
    Console.print(describe(merged.item, [merged.source]))
  }

  Console.print("The most that was ever in stock:")
  peaks = tournament.combine(lists, by_part, (edit peak, next) => {
    if next.count is some(n) { peak.count = max(n, peak.count else n) }
  })

  for peak in peaks { Console.print(describe(peak.item, peak.sources)) }

  Console.print("With a list that isn't sorted:")
  _ = tournament.keep_all([lists[0], lists[2].reversed()], by_part) catch unsorted {
    Console.print("  {unsorted}")
  }
}
