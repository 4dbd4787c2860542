// Predicts one run of `make -k` from the files' times alone.
import ./project { File, Id, end_of_links, is_ordered, origin }
import ./times { Time }

pub type Action =
  | left_alone
  | created          // It was missing.
  | rebuilt_for(Id)  // That input made it out of date.
  | blocked_by(Id)   // That input can't be made.

// How a file looks to the outputs that are made from it, once the build has dealt with it.
pub type Stamp =
  | dated(Time)
  | fresh        // This build has written it.
  | absent       // It still isn't there, which make takes as newer than anything.
  | unavailable  // It can't be made, so neither can they.

pub data Step { action: Action, stamp: Stamp }

pub fn Step.is_rebuilt(self) -> Bool { @action is :created | :rebuilt_for(_) }

// Whether this is a missing output whose recipe does nothing, and that no input may write.
pub fn never_appears(file: File, step: Step) -> Bool {
  file.role is :output and step.stamp is :absent
}

// Whether an input with this stamp makes an output out of date. The build runs just after `now`.
pub fn Stamp.outdates(self, output_time: Time, now: Time) -> Bool {
  match self {
    :dated(input_time) => input_time > output_time
    :fresh => output_time <= now
    :absent => true
    :unavailable => false
  }
}

// Returns what the build does with each file, given the time that each has when it starts.
pub fn predict(files: [File], dates: [Time?], now: Time) -> List<Step> {
  require is_ordered(files), dates.size == files.size
  claim result.size == files.size
  claim every id in 0..files.size {
    has_due_action(files, files[id], dates[id], result[id].action, result, now)
  }

  claim every id in 0..files.size {
    has_true_stamp(files, files[id], dates[id], result[id], result)
  }

  claim every id in 0..files.size {
    if result[id].is_rebuilt() { has_evidence(files, dates, id) }
  }

  claim every id in 0..files.size {
    (result[id].stamp is :unavailable) == lacks_source(files, dates, id)
  }

  var steps = List<Step>()
  for id, file in files {
    action = choose_action(files, file, dates[id], steps, now)
    steps.push(Step { action, stamp: stamp_after(files, id, dates[id], action, steps) })
  }

  steps
}

fn choose_action(files: [File], file: File, date: Time?, steps: [Step], now: Time) -> Action {
  if (first_unavailable(file.inputs, steps) else first_unavailable(file.order_only, steps))
      is some(input) {
    return :blocked_by(input)
  }

  if not file.is_output() { return :left_alone }
  if date is none and is_never_written(files, file, steps) { return :left_alone }

  own_time = date else return :created
  culprit = file.inputs.first_where(input => steps[input].stamp.outdates(own_time, now))
  if culprit is some(input) { :rebuilt_for(input) } else { :left_alone }
}

// A recipe that does nothing can't make its target. But a missing input's may, as with
// `parse.h: parse.c ;`, and so may a phony input's, as with `libdrv.a: drivers ;`. An input that
// exists has already been made without writing it.
fn is_never_written(files: [File], file: File, steps: [Step]) -> Bool {
  file.role is :output
    and file.recipe is :idle
    and not file.inputs.any(input => steps[input].action is :created or is_work(files[input]))
    and not file.order_only.any(input => steps[input].action is :created)
}

fn is_work(file: File) -> Bool { file.role is :phony and file.recipe is :command }

fn first_unavailable(inputs: [Id], steps: [Step]) -> Id? {
  inputs.first_where(input => steps[input].stamp is :unavailable)
}

fn stamp_after(files: [File], id: Id, date: Time?, action: Action, steps: [Step]) -> Stamp {
  if action is :blocked_by(_) { return :unavailable }

  unchanged: Stamp = if date is some(own_time) { :dated(own_time) } else { :absent }
  match files[id].role {
    :source => if date is none { :unavailable } else { unchanged }
    :placeholder => unchanged
    :phony => :absent
    :output => if action is :left_alone { unchanged } else { :fresh }
    // Make only looks at a link again if it has remade it, and then sees through every link.
    :link(target) => if action is not :left_alone and steps[origin(files, target)].stamp is :fresh {
      :fresh
    } else {
      unchanged
    }
  }
}

// A chain of inputs leads from this file to one that's missing or phony, or to a pair of real times
// in the wrong order. This is stated from the disk alone, without the prediction.
spec fn has_evidence(files: [File], dates: [Time?], id: Int) -> Bool {
  decreases max(id, 0)

  if not (0 <= id < files.size and id < dates.size) { return false }
  own_time = dates[id] else return true
  files[id].role is :phony or any input in files[id].inputs {
    input < id
      and ((dates[input] is some(input_time) and input_time > own_time)
        or has_evidence(files, dates, input))
  }
}

// This file is a missing source, or a chain of inputs leads from it to one. This too is stated from
// the disk alone.
spec fn lacks_source(files: [File], dates: [Time?], id: Int) -> Bool {
  decreases max(id, 0)

  if not (0 <= id < files.size and id < dates.size) { return false }
  (files[id].role is :source and dates[id] is none)
    or (any input in files[id].inputs { input < id and lacks_source(files, dates, input) })
    or (any input in files[id].order_only { input < id and lacks_source(files, dates, input) })
}

// A file is blocked just if it needs one that can't be made. Otherwise an output is remade just if
// it's out of date, or is missing and some recipe is trusted to write it.
spec fn has_due_action(
  files: [File],
  file: File,
  date: Time?,
  action: Action,
  steps: [Step],
  now: Time,
) -> Bool {
  can_start = (every input in file.inputs { is_available(steps, input) })
    and (every input in file.order_only { is_available(steps, input) })
  has_recipe = file.role is :output | :link(_)
  has_no_writer = file.role is :output
    and file.recipe is :idle
    and (every input in file.inputs { is_not_created(steps, input) and is_no_work(files, input) })
    and (every input in file.order_only { is_not_created(steps, input) })

  match action {
    :blocked_by(input) =>
      (file.inputs.has(input) or file.order_only.has(input)) and not is_available(steps, input)
    :created => can_start and has_recipe and date is none and not has_no_writer
    :rebuilt_for(input) =>
      can_start and has_recipe and file.inputs.has(input) and is_newer(steps, input, date, now)
    :left_alone => can_start
      and (not has_recipe
        or (date is none and has_no_writer)
        or (date is not none
          and every input in file.inputs { not is_newer(steps, input, date, now) }))
  }
}

// Just one stamp is true of a file, given what was done to it.
spec fn has_true_stamp(files: [File], file: File, date: Time?, step: Step, steps: [Step]) -> Bool {
  is_lost = step.action is :blocked_by(_) or (file.role is :source and date is none)
  is_written = step.action is :created | :rebuilt_for(_) and match file.role {
    :link(target) => steps.get(end_of_links(files, target))?.stamp == :fresh
    else => true
  }

  match step.stamp {
    :unavailable => is_lost
    :fresh => is_written
    :absent => not is_lost and not is_written and (date is none or file.role is :phony)
    :dated(time) => not is_lost and not is_written and date == time and file.role is not :phony
  }
}

spec fn is_not_created(steps: [Step], input: Id) -> Bool {
  input < steps.size and steps[input].action is :left_alone | :rebuilt_for(_) | :blocked_by(_)
}

spec fn is_no_work(files: [File], input: Id) -> Bool {
  input < files.size and (files[input].role is not :phony or files[input].recipe is not :command)
}

spec fn is_available(steps: [Step], input: Id) -> Bool {
  input < steps.size and steps[input].stamp is not :unavailable
}

spec fn is_newer(steps: [Step], input: Id, date: Time?, now: Time) -> Bool {
  own_time = date else return false
  if input >= steps.size { return false }
  stamp = steps[input].stamp
  stamp is :absent
    or (stamp is :fresh and own_time <= now)
    or (stamp is :dated(time) and time > own_time)
}
