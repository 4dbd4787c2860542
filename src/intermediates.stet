// Leaves out the intermediate files that make has deleted, and doesn't miss.
import ./needs { Need }

// Says of each file whether it's passed over. `exists` says which are on the disk.
pub fn passed_over(files: [Need], exists: [Bool]) -> List<Bool> {
  require exists.size == files.size
  claim result.size == files.size

  // Only a missing intermediate file with a recipe is passed over, and never a goal.
  claim every id in 0..files.size {
    if result[id] {
      not exists[id]
        and files[id].is_intermediate
        and files[id].recipe is not :unstated
        and not files[id].is_goal
        and not files[id].is_phony
    }
  }

  // Nothing is passed over that's needed to make a missing file, or for a phony target.
  claim every user in 0..files.size {
    if not result[user] and (files[user].is_phony or not exists[user]) {
      keeps_inputs(files[user], result)
    }
  }

  var is_passed = List.filled_by(files.size, id => may_be_passed_over(files[id], exists[id]))
  var pending = List<Size>()
  for id, file in files {
    if not is_passed[id] and (file.is_phony or not exists[id]) { pending.push(id) }
  }

  while pending.pop() is some(user) {
    for input in files[user].inputs + files[user].order_only {
      if is_passed[input] {
        is_passed[input] = false
        pending.push(input)
      }
    }
  }

  is_passed
}

fn may_be_passed_over(file: Need, exists: Bool) -> Bool {
  file.is_intermediate
    and file.recipe is not :unstated
    and not (exists or file.is_goal or file.is_phony)
}

spec fn keeps_inputs(user: Need, is_passed: [Bool]) -> Bool {
  every input in user.inputs + user.order_only { input < is_passed.size and not is_passed[input] }
}

// A file's ordinary and order-only inputs, with those of each that's passed over in its place.
pub fn inputs_past(files: [Need], is_passed: [Bool], user: Size) -> (List<Size>, List<Size>) {
  var inputs = List<Size>(), order_only = List<Size>()
  var pending = List<(Size, Bool)>(), opened = Set<(Size, Bool)>()
  push_inputs(edit pending, files[user], is_order_only: false)
  while pending.pop() is some((input, is_order_only)) {
    if not is_passed[input] {
      if is_order_only { order_only.push(input) } else { inputs.push(input) }
    } else if not opened.has((input, is_order_only)) {
      opened.add((input, is_order_only))
      push_inputs(edit pending, files[input], is_order_only)
    }
  }

  (inputs, order_only)
}

// The first input goes on top.
fn push_inputs(edit pending: List<(Size, Bool)>, file: Need, is_order_only: Bool) {
  for input in reverse file.order_only { pending.push((input, true)) }
  for input in reverse file.inputs { pending.push((input, is_order_only)) }
}
