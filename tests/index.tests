// The lines of an index, each with its own list of pages.

pub data Term { key: Int, pages: List<Int>, expires_at: Int? = none }

pub fn by_key(a: Term, b: Term) -> Bool { a.key < b.key }

// The pages of the second list aren't sorted, and have expired at time 5.
pub fn three_lists() -> List<List<Term>> {
  [
    [Term { key: 1, pages: [1, 2] }],
    [Term { key: 1, pages: [3, 4, 0], expires_at: 5 }],
    [Term { key: 1, pages: [0, 5] }],
  ]
}

pub fn has_expired(term: Term, now: Int) -> Bool { term.expires_at is some(time) and time <= now }
