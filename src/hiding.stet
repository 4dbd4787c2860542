// Finds the outputs that can hide an edit: those dated in the future, and what's made from them.
import ./findings { Finding, inherited, lasts_as_long, lasts_until, longer }
import ./forecast { Forecast }
import ./project { Circular, File, Id, is_ordered }
import ./times { Time }

pub fn able_to_hide(outlook: Forecast) -> List<Finding?> {
  require is_ordered(outlook.files)
  claim result.size == outlook.files.size
  claim every id in 0..result.size {
    is_judged_rightly(outlook.files[id], id, outlook.now, result)
  }

  claim every id in 0..result.size {
    every date: Time {
      if date > outlook.now and rests_on_output(outlook.files, id, date) {
        lasts_until(result[id], date)
      }
    }
  }

  var found = List<Finding?>()
  for id, file in outlook.files {
    own_root = if file.is_output() { outlook.future_root(id) } else { none }
    own = own_root.map(root => Finding { file: id, reason: :dated_ahead, root })
    found.push(longer(own, inherited(found, id, file.inputs)))
  }

  found
}

// Passes the findings on along the dependencies that close circles too. Even if make drops one, its
// recipe still reads its input.
pub fn around_circles(files: [File], circular: [Circular], warned: [Finding?]) -> List<Finding?> {
  claim result.size == warned.size
  claim if circular.is_empty() { result == warned }
  claim every id in 0..warned.size {
    lasts_as_long(result[id], warned[id]) and (result[id] == warned[id] or result[id]?.file == id)
  }

  var found = copy warned
  if circular.is_empty() { return found }

  var users = List.filled(files.size, List<Id>())
  for id, file in files {
    for input in file.inputs { users[input].push(id) }
  }

  for edge in circular {
    if not edge.is_order_only { users[edge.input].push(edge.file) }
  }

  // The longest-lasting are passed on first, so that no file's finding changes twice.
  var pending = warned.filter_map(finding => finding)
  pending.sort_with((one, other) => other.root.expiry.outlasts(one.root.expiry))
  while pending.pop() is some(upstream) {
    for user in users[upstream.file] {
      passed_on = Finding { file: user, reason: :made_from(upstream.file), root: upstream.root }
      if longer(found[user], passed_on) != found[user] {
        found[user] = passed_on
        pending.push(passed_on)
      }
    }
  }

  found
}

// This file is an output with that date, or a chain of inputs leads from it to one.
pub spec fn rests_on_output(files: [File], id: Int, date: Time) -> Bool {
  decreases max(id, 0)

  if not 0 <= id < files.size { return false }
  (files[id].role is :output | :link(_) and files[id].status?.modified == date)
    or any input in files[id].inputs { input < id and rests_on_output(files, input, date) }
}

// A file is reported just if it's a future output or is made from a reported file, and for no less
// time than any of those.
spec fn is_judged_rightly(file: File, id: Id, now: Time, found: [Finding?]) -> Bool {
  if id >= found.size { return false }
  covers_inputs = every input in file.inputs {
    input < id and lasts_as_long(found[id], found[input])
  }

  if not covers_inputs or (found[id] is some(finding) and finding.file != id) { return false }

  if file.role is :output | :link(_) and file.status is some(status) and status.modified > now {
    return lasts_until(found[id], status.modified)
  }

  found[id] is none or any input in file.inputs { input < id and found[input] is not none }
}
