// Keeps an `Unsorted` from the combining function from passing for one about the caller's lists.
//
// Generic code can't look at a failure that it passes on. It can only catch an `Unsorted` by naming
// it, and then every call can fail with what takes its place, even if `add` never fails. So only
// `combine_merging` and `next_merging` do that, and `combine` and `next` refuse such an `add`.

import type_parts { Refused }
import ./input { Unsorted }

// What an `Unsorted` from the combining function becomes. The list and the position are those of
// that function's own merge.
pub data UnsortedInAdd { list: Size, position: Size }

UnsortedInAdd is Shown {
  fn text(self) -> Text {
    "a merge in the combining function found its list {@list} out of order at position {@position}"
  }
}

pub fn call_merging<T, E>(
  add: fn(edit T, T) fails Unsorted | UnsortedInAdd | E,
  edit total: T,
  next: T,
) fails UnsortedInAdd | E {
  add(edit total, next) catch Unsorted { list, position } { fail UnsortedInAdd { list, position } }
}

// Stops the build if `Unsorted` is among the failures E, and does nothing at run time.
//
// That's found by reading the failures' type names, through `type_parts`, which is an experimental
// feature of Stet. test/inner_merge.sh fails if a later Stet names them in some other way.
pub fn refuse_to_build_if_unsorted_in<E>() {
  // A constant is worked out by the build, for each E that it's named with.
  _ = is_accepted<E>
}

const is_accepted<E>: Bool = accept_or_refuse<Failures<E>>()

fn accept_or_refuse<F: Named>() -> Bool fails Refused {
  if failure_names(F.full_name).has(full_name_of<Unsorted>()) {
    fail Refused {
      message: "This combining function can fail with `Unsorted`, which would blame the wrong list. "
        + "Call `combine_merging` in place of `combine`, or `next_merging` in place of `next`.",
    }
  }

  true
}

// A set of failures can't have a trait of ours, but a record that's generic in one can.
data Failures<E> {}

// A full name says which module a type is from, so a caller's own `Unsorted` isn't taken for ours.
trait Named { const full_name: Str }

every other type is Named {
  full_name = Self.facts.full_name
}

fn full_name_of<T: Named>() -> Str { T.full_name }

// The failures in the name of a `Failures`. One is written as `Failures<A>`, and several as
// `Failures<failures<A,B<C,D>>>`.
fn failure_names(name: Str) -> List<Str> {
  arguments = arguments_of(name)
  if arguments.first() is some(set) and set.starts_with("failures<") { return arguments_of(set) }
  arguments
}

// The outermost arguments in a generic type's name, which for `A<B,C<D,E>>` are `B` and `C<D,E>`.
fn arguments_of(name: Str) -> List<Str> {
  var arguments = List<Str>(), depth = 0, start = 0
  for at, byte in name.bytes {
    if depth == 1 and byte is ',' | '>' { arguments.push(name[start..at]) }
    if byte == '<' { depth += 1 } else if byte == '>' { depth -= 1 }
    if depth == 1 and byte is ',' | '<' { start = at + 1 }
  }

  arguments
}
