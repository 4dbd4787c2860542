// Finds the outputs that are rebuilt over and over, and works out when each would stop.
import ./findings { Expiry, Finding, Reason, Root, longest }
import ./forecast { Forecast }
import ./project { Id }

// An output that's dated in the future only starts to repeat once its date has passed.
pub data Repeats { already: List<Finding?>, later: List<Finding?> }

pub fn repeats(outlook: Forecast) -> Repeats {
  // Says of each file how long it will keep looking newer than a newly built output.
  var pressures = List<Finding?>()
  var found = Repeats { already: [], later: [] }
  for id in 0..outlook.files.size {
    finding = repeat(outlook, id, pressures)
    has_begun = outlook.second[id].is_rebuilt()
    found.already.push(if has_begun { finding } else { none })
    found.later.push(if has_begun { none } else { finding })
    pressures.push(pressure(outlook, id, finding, pressures))
  }

  found
}

fn repeat(outlook: Forecast, id: Id, pressures: [Finding?]) -> Finding? {
  file = outlook.files[id]
  if not file.is_output() or outlook.first[id].stamp is :unavailable { return none }

  date = outlook.dates_between[id]
  strongest = longest(pressures, file.inputs)
  if strongest is some(driver) and driver.root.expiry.outlasts(:at(date else outlook.now)) {
    // A link only catches up with its other inputs if its target is rebuilt for as long as they
    // are.
    if file.role is :link(target)
        and driver.root.expiry is :at(_)
        and pressures[target]?.root.expiry != driver.root.expiry {
      return lagging_link(id, driver.file)
    }

    return Finding { file: id, reason: driven_by(outlook, id, driver), root: driver.root }
  }

  // With nothing pressing on it, only a link can still be out of date after it has been remade.
  if outlook.second[id].action is :rebuilt_for(input) { lagging_link(id, input) } else { none }
}

fn lagging_link(id: Id, input: Id) -> Finding {
  root = Root { file: id, fault: :lagging_link, expiry: :permanent }
  Finding { file: id, reason: :lags_behind(input), root }
}

fn driven_by(outlook: Forecast, id: Id, driver: Finding) -> Reason {
  input = driver.file
  if driver.reason is :missing { return :input_absent(input) }

  own_date = max(outlook.dates_between[id] else outlook.now, outlook.now)
  is_ahead = outlook.dates_between[input] is some(date) and date > own_date
  if is_ahead { :input_ahead(input) } else { :input_repeats(input) }
}

// A future date only presses on other files if the next build leaves it in place.
fn pressure(outlook: Forecast, id: Id, repeating: Finding?, pressures: [Finding?]) -> Finding? {
  file = outlook.files[id]
  if outlook.first[id].stamp is :unavailable { return none }
  if file.role is :link(target) { return Finding { ..try pressures[target], file: id } }
  if repeating is not none { return repeating }

  match outlook.first[id].stamp {
    :absent => Finding { file: id, reason: :missing, root: try outlook.absent_root(id) }
    :dated(_) => Finding { file: id, reason: :dated_ahead, root: try outlook.future_root(id) }
    :fresh | :unavailable => none
  }
}
