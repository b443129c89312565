// What the claims in range.stet say of checked lists and their ranges.

part of range

pub spec fn Checked.is_ready(self) -> Bool {
  are_sorted(@lists, @before) and is_pair_for(@pair, @lists, @before)
}

pub spec fn is_within<T>(
  item: T,
  start: Bound<T>,
  end: Bound<T>,
  before: fn(T, T) -> Bool,
) -> Bool {
  is_from(item, start, before) and is_up_to(item, end, before)
}

spec fn is_from<T>(item: T, start: Bound<T>, before: fn(T, T) -> Bool) -> Bool {
  match start {
    :included(key) => not before(item, key)
    :excluded(key) => before(key, item)
    :open => true
  }
}

spec fn is_up_to<T>(item: T, end: Bound<T>, before: fn(T, T) -> Bool) -> Bool {
  match end {
    :included(key) => not before(key, item)
    :excluded(key) => before(item, key)
    :open => true
  }
}

spec fn is_span_of<T>(span: Span, key: T, items: [T], before: fn(T, T) -> Bool) -> Bool {
  span.start <= span.end <= items.size
    and if is_valid_order(before) and is_in_order(items, before) {
      every position, item in items {
        (position < span.start) == before(item, key) and (position >= span.end) == before(key, item)
      }
    }
}
