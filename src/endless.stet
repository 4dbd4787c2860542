// Finds the outputs that are rebuilt over and over, and works out when each would stop.
import ./accepted { Accepted }
import ./findings { Expiry, Finding, Reason, Root, lasts_as_long, lasts_until, longest }
import ./forecast { Forecast }
import ./project { Id, is_ordered }
import ./times { Time }

pub data Repeats {
  already: List<Finding?> = [],
  later: List<Finding?> = [],  // These only start to repeat once their own dates have passed.
  is_due: List<Bool> = [],     // whether some build after the next will rebuild the file
  left_out: Set<Id> = Set(),   // These repeat already too, but only for an accepted target.
}

// Whether every build remakes this file, even if that's meant.
pub fn Repeats.has_begun(self, id: Id) -> Bool { @already[id] is not none or @left_out.has(id) }

pub fn repeats(outlook: Forecast) -> Repeats {
  require is_ordered(outlook.files)
  require outlook.first.size == outlook.files.size, outlook.dates_between.size == outlook.files.size
  claim result.already.size == outlook.files.size and result.later.size == outlook.files.size
  claim every id in 0..outlook.files.size {
    every input in outlook.files[id].inputs { outlasts_input(outlook, result, id, input) }
  }

  // Says of each file how long it will keep looking newer than a newly built output.
  var pressures = List<Finding?>()
  var found = Repeats {}
  for id in 0..outlook.files.size {
    invariant pressures.size == id and found.already.size == id and found.later.size == id
    invariant every done in 0..id {
      if outlook.first[done].stamp is not :unavailable
          and outlook.files[done].role is :output
          and found.about(done) is not none {
        pressures[done] == found.about(done)
      }
    }

    invariant every done in 0..id {
      if found.about(done) is not none { outlook.first[done].stamp is not :unavailable }
    }

    invariant every done in 0..id {
      if future_source_date(outlook, done) is some(date) { lasts_until(pressures[done], date) }
    }

    invariant every done in 0..id {
      every input in outlook.files[done].inputs { outlasts_input(outlook, found, done, input) }
    }

    finding = repeat(outlook, id, pressures)
    has_begun = outlook.second[id].is_rebuilt()
    found.already.push(if has_begun { finding } else { none })
    found.later.push(if has_begun { none } else { finding })
    pressures.push(pressure(outlook, id, finding, pressures))
    found.is_due.push(pressures[id] is some(own) and own.reason.input() is not none)
  }

  found
}

// Leaves out the rebuilds that are put down to an accepted target, unless another root would keep
// them going for good. They're then put down to that root. A future date won't do, since its expiry
// would be too soon for them.
pub fn Repeats.apart_from(take self, outlook: Forecast, meant: Accepted) -> Repeats {
  require @already.size == outlook.files.size, @later.size == outlook.files.size
  claim result.already.size == @already.size and result.later.size == @later.size
  claim every id in 0..@already.size {
    is_fairly_shown(@already[id], result.already[id], meant.targets)
      and is_fairly_shown(@later[id], result.later[id], meant.targets)
  }

  if meant.targets.is_empty() { return self }

  var left = self
  var lasting = List<Finding?>()  // the pressures that never end, and aren't meant
  for id, file in outlook.files {
    var finding = left.already[id] else left.later[id]
    if finding is some(blamed) and meant.excuses(blamed.root) {
      finding = longest(lasting, file.inputs).map(driver => Finding {
        file: id,
        reason: driven_by(outlook, id, driver),
        root: driver.root,
      })

      if left.already[id] is none {
        left.later[id] = finding
      } else {
        left.already[id] = finding
        if finding is none { left.left_out.add(id) }
      }
    }

    own = pressure(outlook, id, finding, lasting)
    is_lasting = own?.root is some(root) and root.expiry is :permanent and not meant.excuses(root)
    lasting.push(if is_lasting { own } else { none })
  }

  left
}

fn repeat(outlook: Forecast, id: Id, pressures: [Finding?]) -> Finding? {
  file = outlook.files[id]
  if not file.is_output() or outlook.first[id].stamp is :unavailable { return none }
  if outlook.never_appears(id) { return none }

  strongest = longest(pressures, file.inputs)
  is_forced = strongest?.root.expiry == :permanent
  if not is_forced and overtaking_input(outlook, id, pressures) is some(input) {
    root = Root { file: id, fault: :lagging_link, expiry: :permanent }
    return Finding { file: id, reason: :lags_behind(input), root }
  }

  driver = try strongest
  if not driver.root.expiry.outlasts(:at(outlook.dates_between[id] else outlook.now)) {
    return none
  }

  Finding { file: id, reason: driven_by(outlook, id, driver), root: driver.root }
}

// If this file is a link, returns an input that ends up newer than its target. Remaking the link
// doesn't change its time, so it never catches up.
fn overtaking_input(outlook: Forecast, id: Id, pressures: [Finding?]) -> Id? {
  :link(target) = outlook.files[id].role else return none
  own = try final_time(outlook, target, pressures)
  outlook.files[id].inputs.first_where(
    input => final_time(outlook, input, pressures) is some(time) and time > own
  )
}

// The time at which a file comes to rest, if it does, and whether it's rebuilt just after that.
fn final_time(outlook: Forecast, id: Id, pressures: [Finding?]) -> (Time, Bool)? {
  date = try outlook.dates_between[id]
  pressing = pressures[id] else return (date, false)
  :at(end) = pressing.root.expiry else return none
  (end, pressing.reason is not :dated_ahead)
}

fn driven_by(outlook: Forecast, id: Id, driver: Finding) -> Reason {
  input = driver.file
  if driver.reason is :missing { return :input_absent(input) }

  own_date = max(outlook.dates_between[id] else outlook.now, outlook.now)
  origin = outlook.origin(input)
  if outlook.first[origin].stamp is :dated(date) and date > own_date { return :input_ahead(input) }
  if outlook.second[origin].is_rebuilt() {
    :input_repeats(input)
  } else {
    :input_will_repeat(input)
  }
}

// A future date only presses on other files if the next build leaves it in place.
fn pressure(outlook: Forecast, id: Id, repeating: Finding?, pressures: [Finding?]) -> Finding? {
  file = outlook.files[id]
  if outlook.first[id].stamp is :unavailable { return none }
  if file.role is :link(target) { return Finding { ..try pressures[target], file: id } }
  if repeating is not none { return repeating }

  match outlook.first[id].stamp {
    :absent => Finding { file: id, reason: :missing, root: try outlook.absent_root(id) }
    :dated(date) => {
      root = try outlook.future_root(id)

      // An input that repeats until this very date has its last rebuild just after it.
      last = file.inputs.first_where(input => final_time(outlook, input, pressures) == (date, true))
      Finding {
        file: id,
        reason: if last is some(input) { :input_repeats(input) } else { :dated_ahead },
        root,
      }
    }
    :fresh | :unavailable => none
  }
}

// An output that's there after the next build, and can be made, is said to repeat for as long as an
// input keeps it out of date: until a source's future date, or for as long as another output
// repeats. Links are left out.
spec fn outlasts_input(outlook: Forecast, found: Repeats, id: Id, input: Id) -> Bool {
  if not input < id < min(outlook.files.size, min(outlook.first.size, outlook.dates_between.size)) {
    return false
  }

  if outlook.files[id].role is not :output or outlook.first[id].stamp is :unavailable | :absent {
    return true
  }

  own_date = outlook.dates_between[id] else outlook.now
  if future_source_date(outlook, input) is some(date) {
    return date <= own_date or lasts_until(found.about(id), date)
  }

  driver = found.about(input) else return true
  outlook.files[input].role is not :output
    or (driver.root.expiry is :at(end) and end <= own_date)
    or lasts_as_long(found.about(id), driver)
}

// A finding is shown as it was found, unless it's put down to an accepted target. Even then, it's
// never said to expire. None is invented.
spec fn is_fairly_shown(found: Finding?, shown: Finding?, targets: Set<Id>) -> Bool {
  shown == found
    or (found is some(finding)
      and targets.has(finding.root.file)
      and (if shown is some(other) { other.root.expiry is :permanent } else { true }))
}

spec fn future_source_date(outlook: Forecast, id: Id) -> Time? {
  file = try outlook.files.get(id)
  date = try file.status?.modified
  is_there = outlook.first.get(id)?.stamp is some(:dated(_))
  if file.role is :source | :placeholder and is_there and date > outlook.now { date } else { none }
}

spec fn Repeats.about(self, id: Id) -> Finding? { (try @already.get(id)) else try @later.get(id) }
