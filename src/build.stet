// Predicts one run of `make -k` from the files' times alone.
import ./project { File, Id, is_ordered }
import ./times { Time }

pub type Action =
  | left_alone
  | created          // It was missing.
  | rebuilt_for(Id)  // That input made it out of date.
  | blocked_by(Id)   // That input can't be made.

// How a file looks to the outputs that are made from it, once the build has dealt with it.
pub type Stamp =
  | dated(Time)
  | fresh        // This build has written it.
  | absent       // It still isn't there, which make takes as newer than anything.
  | unavailable  // It can't be made, so neither can they.

pub data Step { action: Action, stamp: Stamp }

pub fn Step.is_rebuilt(self) -> Bool { @action is :created | :rebuilt_for(_) }

// Whether an input with this stamp makes an output out of date. The build runs just after `now`.
pub fn Stamp.outdates(self, output_time: Time, now: Time) -> Bool {
  match self {
    :dated(input_time) => input_time > output_time
    :fresh => output_time <= now
    :absent => true
    :unavailable => false
  }
}

// Returns what the build does with each file, given the time that each has when it starts.
pub fn predict(files: [File], dates: [Time?], now: Time) -> List<Step> {
  require is_ordered(files), dates.size == files.size
  claim result.size == files.size
  claim every id in 0..files.size { is_justified(files[id], dates[id], result[id], result, now) }
  claim every id in 0..files.size {
    if result[id].is_rebuilt() { has_evidence(files, dates, id) }
  }

  var steps = List<Step>()
  for id, file in files {
    action = choose_action(file, dates[id], steps, now)
    steps.push(Step { action, stamp: stamp_after(file, dates[id], action, steps) })
  }

  steps
}

fn choose_action(file: File, date: Time?, steps: [Step], now: Time) -> Action {
  if (first_unavailable(file.inputs, steps) else first_unavailable(file.order_only, steps))
      is some(input) {
    return :blocked_by(input)
  }

  if not file.is_output() { return :left_alone }
  own_time = date else return :created
  culprit = file.inputs.first_where(input => steps[input].stamp.outdates(own_time, now))
  if culprit is some(input) { :rebuilt_for(input) } else { :left_alone }
}

fn first_unavailable(inputs: [Id], steps: [Step]) -> Id? {
  inputs.first_where(input => steps[input].stamp is :unavailable)
}

fn stamp_after(file: File, date: Time?, action: Action, steps: [Step]) -> Stamp {
  if action is :blocked_by(_) { return :unavailable }

  unchanged: Stamp = if date is some(own_time) { :dated(own_time) } else { :absent }
  match file.role {
    :source => if date is none { :unavailable } else { unchanged }
    :placeholder => unchanged
    :phony => :absent
    :output => if action is :left_alone { unchanged } else { :fresh }
    // Make only looks at a link again if it has remade it, and then sees its target's time.
    :link(target) => if action is not :left_alone and steps[target].stamp is :fresh {
      :fresh
    } else {
      unchanged
    }
  }
}

// A chain of inputs leads from this file to one that's missing or phony, or to a pair of real times
// in the wrong order. This is stated from the disk alone, without the prediction.
spec fn has_evidence(files: [File], dates: [Time?], id: Int) -> Bool {
  decreases max(id, 0)

  if not (0 <= id < files.size and id < dates.size) { return false }
  own_time = dates[id] else return true
  files[id].role is :phony or any input in files[id].inputs {
    input < id
      and ((dates[input] is some(input_time) and input_time > own_time)
        or has_evidence(files, dates, input))
  }
}

// The step's stamp is true to the file, and its action is the one that its inputs call for.
spec fn is_justified(file: File, date: Time?, step: Step, steps: [Step], now: Time) -> Bool {
  has_true_stamp = match step.stamp {
    :dated(own_time) => date == own_time and not (file.role is :output and step.is_rebuilt())
    :fresh => step.is_rebuilt()
    :absent => date is none or file.role is :phony
    :unavailable => step.action is :blocked_by(_) or (file.role is :source and date is none)
  }

  has_true_stamp and match step.action {
    :created => file.is_output() and date is none
    :rebuilt_for(input) =>
      file.is_output() and file.inputs.has(input) and is_newer(steps, input, date, now)
    :blocked_by(input) => (file.inputs.has(input) or file.order_only.has(input))
      and input < steps.size
      and steps[input].stamp is :unavailable
    :left_alone => not file.is_output()
      or (date is not none and every input in file.inputs {
        input < steps.size and not is_newer(steps, input, date, now)
      })
  }
}

spec fn is_newer(steps: [Step], input: Id, date: Time?, now: Time) -> Bool {
  own_time = date else return false
  if input >= steps.size { return false }
  stamp = steps[input].stamp
  stamp is :absent
    or (stamp is :fresh and own_time <= now)
    or (stamp is :dated(time) and time > own_time)
}
