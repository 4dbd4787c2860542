// Explains what the next build does, and what it can't do.
import ./endless { Repeats }
import ./findings { Finding, Reason, Root }
import ./forecast { Forecast }
import ./project { Id }
import ./times

// Returns why the next build remakes a file, or none if it doesn't.
fn rebuild_reason(outlook: Forecast, id: Id) -> Reason? {
  match outlook.first[id].action {
    :left_alone | :blocked_by(_) => none
    :created => :missing
    :rebuilt_for(input) => match outlook.first[input].stamp {
      :dated(_) => :older_than(input)
      :fresh => :input_rebuilt(input)
      :absent => :input_absent(input)
      :unavailable => panic("an input that can't be made causes no rebuild")
    }
  }
}

// Finds the ordinary rebuilds, which are neither endless nor needless.
pub fn routine(outlook: Forecast, repeats: Repeats, needless: [Finding?]) -> List<(Id, Reason)> {
  var found = List<(Id, Reason)>()
  for id in 0..outlook.files.size {
    if repeats.has_begun(id) or needless[id] is not none { continue }

    reason = rebuild_reason(outlook, id) else continue
    found.push((id, past_forced_link(reason, repeats)))
  }

  found
}

// A link that an accepted target forces doesn't force its users. It has no line in the report, so
// their chains have to go on where it leads.
fn past_forced_link(reason: Reason, repeats: Repeats) -> Reason {
  :input_rebuilt(input) = reason else return reason
  if repeats.left_out.has(input) { :target_rebuilt(input) } else { reason }
}

// Finds the files that can't be made for lack of an input.
pub fn blocked(outlook: Forecast) -> List<Finding?> {
  var found = List<Finding?>()
  for id, step in outlook.first {
    if step.action is :blocked_by(input) {
      root = found[input]?.root else Root { file: input, fault: :missing_input, expiry: :permanent }
      found.push(Finding { file: id, reason: :input_unavailable(input), root })
    } else {
      found.push(none)
    }
  }

  found
}

// Finds the outputs that are rebuilt once for no better reason than a time that was rounded down.
pub fn needless(outlook: Forecast) -> List<Finding?> {
  var found = List<Finding?>()
  for id in 0..outlook.files.size { found.push(needless_rebuild(outlook, id, found)) }
  found
}

fn needless_rebuild(outlook: Forecast, id: Id, earlier: [Finding?]) -> Finding? {
  if outlook.second[id].is_rebuilt() { return none }
  reason = try rebuild_reason(outlook, id)
  date = try outlook.files[id].modified()
  culprits =
    outlook.files[id].inputs.filter(input => outlook.first[input].stamp.outdates(date, outlook.now))
  is_needless = culprits.all(input => match outlook.first[input].stamp {
    :dated(input_date) => times.may_be_later(date, input_date)
    else => earlier[input] is not none
  })

  if not is_needless { return none }

  if reason is :input_rebuilt(input) { return Finding { ..try earlier[input], file: id, reason } }
  root = Root { file: id, fault: :rounded_output, expiry: :at(date + times.second) }
  Finding { file: id, reason, root }
}
