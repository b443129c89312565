// Keeps an `Unsorted` from the combining function from passing for one about the caller's lists.
//
// Generic code can't look at a failure that it passes on. It can only take an `Unsorted` out by
// naming it, and then every call can fail with what takes its place, even if `add` never fails. So
// `combine` and `next` pass on all that they get, and don't build with an `add` that could give
// one.

import type_parts { Refused }
import ./input { Unsorted }

// Naming this stops the build if `Unsorted` is among the failures E.
pub const never_unsorted<E>: Bool = check_failures<Failures<E>>()

fn check_failures<F: Named>() -> Bool fails Refused {
  if names_in(F.full_name).has(names_in(name_of<Failures<Unsorted>>())[0]) {
    fail Refused {
      message: "This combining function can fail with `Unsorted`, which would blame the wrong list.",
    }
  }

  true
}

// A set of failures can't have a trait of ours, but a record that's generic in one can.
data Failures<E> {}

trait Named { const full_name: Str }

every other type is Named {
  full_name = Self.facts.full_name
}

fn name_of<T: Named>() -> Str { T.full_name }

// Takes apart a name such as `Failures<A>` or `Failures<failures<A,B<C,D>>>`.
fn names_in(name: Str) -> List<Str> {
  members = arguments_of(name)
  if members[0].starts_with("failures<") { arguments_of(members[0]) } else { members }
}

fn arguments_of(name: Str) -> List<Str> {
  var arguments = List<Str>(), depth = 0, start = 0
  for at, byte in name.bytes {
    if depth == 1 and byte is ',' | '>' { arguments.push(name[start..at]) }
    if byte == '<' { depth += 1 } else if byte == '>' { depth -= 1 }
    if depth == 1 and byte is ',' | '<' { start = at + 1 }
  }

  arguments
}
