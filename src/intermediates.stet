// Leaves out the intermediate files that make has deleted, and doesn't miss.
import ./needs { Need, is_disguised_source }

// Says of each file whether it's passed over. `exists` says which are on the disk.
pub fn passed_over(files: [Need], exists: [Bool]) -> List<Bool> {
  require exists.size == files.size
  claim result.size == files.size

  // Only a missing intermediate file with a recipe is passed over, and never a goal or a source.
  claim every id in 0..files.size {
    if result[id] { is_dispensable(files[id], exists[id]) }
  }

  // Such a file is passed over just if each of its users exists or is passed over too.
  claim every user in 0..files.size {
    if is_missed(files, exists, result, user) { keeps_inputs(files[user], result) }
  }

  claim every id in 0..files.size {
    if is_dispensable(files[id], exists[id]) and not result[id] {
      has_missed_user(files, exists, result, id)
    }
  }

  var is_passed = List.filled_by(files.size, id => may_be_passed_over(files[id], exists[id]))
  var pending = List<Size>()
  for id, file in files {
    invariant every user in pending { is_missed(files, exists, is_passed, user) }

    if not is_passed[id] and (file.is_phony or not exists[id]) { pending.push(id) }
  }

  while pending.pop() is some(user) {
    invariant every id in 0..files.size {
      if is_passed[id] { is_dispensable(files[id], exists[id]) }
    }

    invariant every id in pending { is_missed(files, exists, is_passed, id) }
    invariant every id in 0..files.size {
      if is_missed(files, exists, is_passed, id) {
        pending.has(id) or keeps_inputs(files[id], is_passed)
      }
    }

    keep(files[user].inputs + files[user].order_only, edit is_passed, edit pending)
  }

  is_passed
}

// Stops passing over these files, and adds each that was passed over to `pending`.
fn keep(inputs: [Size], edit is_passed: List<Bool>, edit pending: List<Size>) {
  claim is_passed.size == old is_passed.size
  claim every input in inputs { input < is_passed.size }
  claim every id in 0..is_passed.size {
    is_passed[id] == ((old is_passed)[id] and not inputs.has(id))
  }

  claim every id: Size {
    pending.has(id) == ((old pending).has(id) or (inputs.has(id) and (old is_passed)[id]))
  }

  for input in inputs {
    if is_passed[input] {
      is_passed[input] = false
      pending.push(input)
    }
  }
}

fn may_be_passed_over(file: Need, exists: Bool) -> Bool {
  file.is_intermediate
    and file.recipe is not :unstated
    and not (exists or file.is_goal or file.is_phony or file.is_source(exists))
}

spec fn is_dispensable(file: Need, exists: Bool) -> Bool {
  not exists
    and file.is_intermediate
    and file.recipe is :idle | :command
    and not file.is_goal
    and not file.is_phony
    and not is_disguised_source(file)
}

// This file neither exists nor is passed over. A phony target never exists.
spec fn is_missed(files: [Need], exists: [Bool], is_passed: [Bool], id: Int) -> Bool {
  0 <= id < min(files.size, min(exists.size, is_passed.size))
    and not is_passed[id]
    and (files[id].is_phony or not exists[id])
}

spec fn has_missed_user(files: [Need], exists: [Bool], is_passed: [Bool], id: Size) -> Bool {
  any user in 0..files.size {
    is_missed(files, exists, is_passed, user)
      and (files[user].inputs + files[user].order_only).has(id)
  }
}

spec fn keeps_inputs(user: Need, is_passed: [Bool]) -> Bool {
  every input in user.inputs + user.order_only { input < is_passed.size and not is_passed[input] }
}

// A file's ordinary and order-only inputs, with those of each that's passed over in its place.
pub fn inputs_past(files: [Need], is_passed: [Bool], user: Size) -> (List<Size>, List<Size>) {
  var inputs = List<Size>(), order_only = List<Size>()
  var pending = List<(Size, Bool)>(), opened = Set<(Size, Bool)>()
  push_inputs(edit pending, files[user], is_order_only: false)
  while pending.pop() is some((input, is_order_only)) {
    if not is_passed[input] {
      if is_order_only { order_only.push(input) } else { inputs.push(input) }
    } else if not opened.has((input, is_order_only)) {
      opened.add((input, is_order_only))
      push_inputs(edit pending, files[input], is_order_only)
    }
  }

  (inputs, order_only)
}

// The first input goes on top.
fn push_inputs(edit pending: List<(Size, Bool)>, file: Need, is_order_only: Bool) {
  for input in reverse file.order_only { pending.push((input, true)) }
  for input in reverse file.inputs { pending.push((input, is_order_only)) }
}
