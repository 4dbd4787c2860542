// Finds the outputs that the build leaves alone when it shouldn't, and all that's made from them.
import ./findings { Expiry, Fault, Finding, Reason, Root, inherited, longer }
import ./forecast { Forecast }
import ./project { File, Id, Status }
import ./times

// Finds the outputs whose dates are hiding a change. `is_due` says which files will be rebuilt when
// their dates pass, which is the only way that this ends by itself.
pub fn left_behind(outlook: Forecast, is_due: [Bool]) -> List<Finding?> {
  spread(outlook, is_due, (id, status, expiry) => {
    reason = try outlook.files[id].inputs
      .filter_map(input => missed_change(outlook, status, input))
      .first()
    fault: Fault = if status.modified > outlook.now { :future_output } else { :once_ahead }
    Finding { file: id, reason, root: Root { file: id, fault, expiry } }
  })
}

fn missed_change(outlook: Forecast, output: Status, input: Id) -> Reason? {
  // A link changes with its target, even if make leaves the link alone.
  if outlook.first[outlook.origin(input)].stamp is :fresh { return :misses_rebuild(input) }

  // The output was last written no later than its change time. The input's own date is only
  // believed if it's ahead of neither the clock nor its own change time.
  status = try outlook.files[input].status
  is_credible = status.modified <= min(status.changed, outlook.now)
  if is_credible and status.modified > output.changed { :misses_edit(input) } else { none }
}

// Finds the outputs whose times can't show whether they were made before or after an input changed.
pub fn tied(outlook: Forecast, is_due: [Bool]) -> List<Finding?> {
  spread(outlook, is_due, (id, status, expiry) => {
    input = try outlook.files[id].inputs.first_where(each => is_tie(outlook.files[each], status))
    root = Root { file: outlook.origin(input), fault: :tied_input, expiry }
    Finding { file: id, reason: :ties_with(input), root }
  })
}

// Two names for one file always have the same time, and neither can fall behind the other.
fn is_tie(input: File, output: Status) -> Bool {
  input.status is some(status)
    and status.identity != output.identity
    and times.may_be_later(status.modified, output.modified)
}

// Asks `judge` about each output that the next build leaves alone, and spreads what it finds.
fn spread(
  outlook: Forecast,
  is_due: [Bool],
  judge: fn(Id, Status, Expiry) -> Finding?,
) -> List<Finding?> {
  var found = List<Finding?>()
  for id, file in outlook.files {
    var finding = inherited(found, id, file.inputs)
    if file.role is :output
        and outlook.first[id].action is :left_alone
        and file.status is some(status) {
      expiry: Expiry = if is_due[id] { :at(status.modified) } else { :permanent }

      // A future output stays as it is even when its input is put right.
      if status.modified > outlook.now
          and edit finding is some(passed_on)
          and expiry.outlasts(passed_on.root.expiry) {
        passed_on.root.expiry = expiry
      }

      finding = longer(judge(id, status, expiry), finding)
    }

    found.push(finding)
  }

  found
}
