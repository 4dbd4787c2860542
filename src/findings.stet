// What the survey can find out about a file, and whom it blames.
import ./project { File, Id }
import ./times { Time }

// When a problem would end if nobody did anything but run builds.
pub type Expiry = at(Time) | permanent

pub fn Expiry.outlasts(self, other: Expiry) -> Bool {
  :at(other_end) = other else return false
  :at(end) = self else return true
  end > other_end
}

// What's wrong with a file at the root of some trouble.
pub type Fault =
  | missing_input
  | circular(Id)  // Its dependency on that input closes a circle.

pub data Root { file: Id, fault: Fault, expiry: Expiry }

// One link in a chain of evidence. Each id is one of the file's inputs.
pub type Reason =
  | missing
  | older_than(Id)
  | input_absent(Id)
  | input_rebuilt(Id)
  | input_unavailable(Id)

pub data Finding { file: Id, reason: Reason, root: Root }

// The input at which the chain goes on.
pub fn Reason.input(self) -> Id? {
  match self {
    :missing => none
    :older_than(input) | :input_absent(input) | :input_rebuilt(input) => input
    :input_unavailable(input) => input
  }
}
