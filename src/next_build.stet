// Explains what the next build does, and what it can't do.
import ./findings { Finding, Reason, Root }
import ./forecast { Forecast }
import ./project { Id }

// Returns why the next build remakes a file, or none if it doesn't.
pub fn rebuild_reason(outlook: Forecast, id: Id) -> Reason? {
  match outlook.first[id].action {
    :left_alone | :blocked_by(_) => none
    :created => :missing
    :rebuilt_for(input) => match outlook.first[input].stamp {
      :dated(_) => :older_than(input)
      :fresh => :input_rebuilt(input)
      :absent => :input_absent(input)
      :unavailable => panic("an input that can't be made causes no rebuild")
    }
  }
}

// Finds the files that can't be made for lack of an input.
pub fn blocked(outlook: Forecast) -> List<Finding?> {
  var found = List<Finding?>()
  for id, step in outlook.first {
    if step.action is :blocked_by(input) {
      root = found[input]?.root else Root { file: input, fault: :missing_input, expiry: :permanent }
      found.push(Finding { file: id, reason: :input_unavailable(input), root })
    } else {
      found.push(none)
    }
  }

  found
}
