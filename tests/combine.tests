import tournament { Combined, Unsorted, combine }
import ./model { Entry, at, by_key, each_sorted, mix, mixed_entries }

data Count { word: Text, times: u8 }
data TooMany { word: Text }

fn by_word(a: Count, b: Count) -> Bool { a.word < b.word }
fn count(word: Str, times: u8) -> Count { Count { word, times } }

fn totals(lists: [List<Count>]) -> List<Combined<Count>> {
  combine(lists, by_word, (edit total, next) => {
    total.times = total.times.checked_add(next.times) else fail TooMany { word: next.word }
  })
}

test "equal keys become one item, which lists all of its sources" {
  expect totals([[count("ant", 1), count("bee", 2)], [], [count("bee", 3), count("bee", 4)]]) == [
    Combined { item: count("ant", 1), sources: [at(0, 0)] },
    Combined { item: count("bee", 9), sources: [at(0, 1), at(2, 0), at(2, 1)] },
  ]
}

test "the function's own failure reaches the caller" {
  expect totals([[count("ant", 200)], [count("ant", 200)]]) fails TooMany { word: "ant" }
}

test "an unsorted list is reported before anything is combined" {
  expect totals([
    [count("ant", 200)],
    [count("ant", 200), count("cat", 1), count("bee", 1)],
  ]) fails Unsorted { list: 1, position: 2 }
}

test "each key's entries are combined once each, oldest first" (drawn: List<List<Entry>>) {
  lists = each_sorted(drawn)
  expect combine(lists, by_key, (edit total, next) => total.value = mix(total.value, next.value))
    == mixed_entries(lists)
}
