// Keeps an `Unsorted` from the combining function from passing for one about the caller's lists.
//
// Generic code can't look at a failure that it passes on. It can only catch an `Unsorted` by naming
// it, and then every call can fail with what takes its place, even if `add` never fails. So only
// `combine_merging` and `next_merging` do that, and `combine` and `next` refuse such an `add`.

import type_parts { Refused }
import ./input { Unsorted }

// What an `Unsorted` from the combining function becomes. The list and the position are those of
// that function's own merge.
pub data UnsortedInAdd { list: Size, position: Size }

UnsortedInAdd is Shown {
  fn text(self) -> Text {
    "a merge in the combining function found its list {@list} out of order at position {@position}"
  }
}

pub fn call_merging<T, E>(
  add: fn(edit T, T) fails Unsorted | UnsortedInAdd | E,
  edit total: T,
  next: T,
) fails UnsortedInAdd | E {
  add(edit total, next) catch Unsorted { list, position } { fail UnsortedInAdd { list, position } }
}

// Naming this stops the build if `Unsorted` is among the failures E.
pub const never_unsorted<E>: Bool = check_failures<Failures<E>>()

fn check_failures<F: Named>() -> Bool fails Refused {
  if names_in(F.full_name).has(names_in(name_of<Failures<Unsorted>>())[0]) {
    fail Refused {
      message: "This combining function can fail with `Unsorted`, which would blame the wrong list. "
        + "Call `combine_merging` in place of `combine`, or `next_merging` in place of `next`.",
    }
  }

  true
}

// A set of failures can't have a trait of ours, but a record that's generic in one can.
data Failures<E> {}

trait Named { const full_name: Str }

every other type is Named {
  full_name = Self.facts.full_name
}

fn name_of<T: Named>() -> Str { T.full_name }

// Takes apart a name such as `Failures<A>` or `Failures<failures<A,B<C,D>>>`.
fn names_in(name: Str) -> List<Str> {
  members = arguments_of(name)
  if members[0].starts_with("failures<") { arguments_of(members[0]) } else { members }
}

fn arguments_of(name: Str) -> List<Str> {
  var arguments = List<Str>(), depth = 0, start = 0
  for at, byte in name.bytes {
    if depth == 1 and byte is ',' | '>' { arguments.push(name[start..at]) }
    if byte == '<' { depth += 1 } else if byte == '>' { depth -= 1 }
    if depth == 1 and byte is ',' | '<' { start = at + 1 }
  }

  arguments
}
