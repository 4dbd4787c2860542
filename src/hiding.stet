// Finds the outputs that can hide an edit: those dated in the future, and what's made from them.
import ./findings { Finding, inherited, lasts_as_long, lasts_until, longer }
import ./forecast { Forecast }
import ./project { File, Id, is_ordered }
import ./times { Time }

pub fn able_to_hide(outlook: Forecast) -> List<Finding?> {
  require is_ordered(outlook.files)
  claim result.size == outlook.files.size
  claim every id in 0..result.size {
    is_judged_rightly(outlook.files[id], id, outlook.now, result)
  }

  claim every id in 0..result.size {
    every date: Time {
      if date > outlook.now and rests_on_output(outlook.files, id, date) {
        lasts_until(result[id], date)
      }
    }
  }

  var found = List<Finding?>()
  for id, file in outlook.files {
    own_root = if file.is_output() { outlook.future_root(id) } else { none }
    own = own_root.map(root => Finding { file: id, reason: :dated_ahead, root })
    found.push(longer(own, inherited(found, id, file.inputs)))
  }

  found
}

// This file is an output with that date, or a chain of inputs leads from it to one.
pub spec fn rests_on_output(files: [File], id: Int, date: Time) -> Bool {
  decreases max(id, 0)

  if not 0 <= id < files.size { return false }
  (files[id].role is :output | :link(_) and files[id].status?.modified == date)
    or any input in files[id].inputs { input < id and rests_on_output(files, input, date) }
}

// A file is reported just if it's a future output or is made from a reported file, and for no less
// time than any of those.
spec fn is_judged_rightly(file: File, id: Id, now: Time, found: [Finding?]) -> Bool {
  if id >= found.size { return false }
  covers_inputs = every input in file.inputs {
    input < id and lasts_as_long(found[id], found[input])
  }

  if not covers_inputs or (found[id] is some(finding) and finding.file != id) { return false }

  if file.role is :output | :link(_) and file.status is some(status) and status.modified > now {
    return lasts_until(found[id], status.modified)
  }

  found[id] is none or any input in file.inputs { input < id and found[input] is not none }
}
