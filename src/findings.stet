// What the survey can find out about a file, and whom it blames.
import ./project { File, Id }
import ./times { Time }

// When a problem would end if nobody did anything but run builds.
pub type Expiry = at(Time) | permanent

pub fn Expiry.outlasts(self, other: Expiry) -> Bool {
  :at(other_end) = other else return false
  :at(end) = self else return true
  end > other_end
}

// What's wrong with a file at the root of some trouble.
pub type Fault =
  | future_input
  | future_output
  | once_ahead  // Its date has passed, but hid an edit before it did.
  | missing_input
  | vanished_input  // It's missing, and its rules do nothing.
  | phony_input
  | lagging_link
  | tied_input
  | rounded_output
  | circular(Id)    // Its dependency on that input closes a circle.
  | own_folder(Id)  // It's a folder, and an input of that output, which is in it.

pub data Root { file: Id, fault: Fault, expiry: Expiry }

// One link in a chain of evidence. Each id is one of the file's inputs.
pub type Reason =
  | missing
  | dated_ahead
  | older_than(Id)
  | input_absent(Id)
  | input_rebuilt(Id)
  | target_rebuilt(Id)  // That input is a link, and the chain goes on where it leads.
  | input_unavailable(Id)
  | input_ahead(Id)
  | input_repeats(Id)
  | input_will_repeat(Id)
  | lags_behind(Id)
  | made_from(Id)
  | misses_rebuild(Id)
  | misses_edit(Id)
  | ties_with(Id)

pub data Finding { file: Id, reason: Reason, root: Root }

// The input at which the chain goes on.
pub fn Reason.input(self) -> Id? {
  match self {
    :missing | :dated_ahead => none
    :older_than(input) | :input_absent(input) | :input_rebuilt(input) => input
    :input_unavailable(input) | :made_from(input) => input
    :misses_rebuild(input) | :misses_edit(input) | :ties_with(input) => input
    :input_ahead(input) | :input_repeats(input) | :input_will_repeat(input) => input
    :lags_behind(input) | :target_rebuilt(input) => input
  }
}

// Of the findings about these inputs, returns the one that lasts longest, or the first in a tie.
pub fn longest(found: [Finding?], inputs: [Id]) -> Finding? {
  require inputs.all(input => input < found.size)
  claim every input in inputs { lasts_as_long(result, found[input]) }
  claim result is none or any input in inputs { found[input] == result }

  var best: Finding? = none
  for input in inputs { best = longer(best, found[input]) }
  best
}

// The finding that a file takes on by being made from these inputs, if any of them has one.
pub fn inherited(found: [Finding?], file: Id, inputs: [Id]) -> Finding? {
  upstream = try longest(found, inputs)
  Finding { file, reason: :made_from(upstream.file), root: upstream.root }
}

// Returns the finding that lasts longer, or the first in a tie.
pub fn longer(first: Finding?, second: Finding?) -> Finding? {
  claim lasts_as_long(result, first) and lasts_as_long(result, second)
  claim result == first or result == second

  one = first else return second
  if second is some(other) and other.root.expiry.outlasts(one.root.expiry) { second } else { first }
}

// The roots name this one's file for the same fault, and don't have it expire any sooner.
pub spec fn is_named(roots: [Root], root: Root) -> Bool {
  any named in roots {
    named.file == root.file
      and named.fault == root.fault
      and ends_no_sooner(named.expiry, root.expiry)
  }
}

pub spec fn ends_no_sooner(expiry: Expiry, other: Expiry) -> Bool {
  expiry is :permanent or (expiry is :at(end) and other is :at(other_end) and end >= other_end)
}

// If there's an `other`, then there's a finding too, and it expires no sooner.
pub spec fn lasts_as_long(finding: Finding?, other: Finding?) -> Bool {
  match other?.root.expiry {
    none => true
    some(:at(end)) => lasts_until(finding, end)
    some(:permanent) => finding is some(found) and found.root.expiry is :permanent
  }
}

pub spec fn lasts_until(finding: Finding?, time: Time) -> Bool {
  finding is some(found) and (if found.root.expiry is :at(end) { end >= time } else { true })
}
