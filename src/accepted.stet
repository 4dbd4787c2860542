// The targets that are meant to force rebuilds, and so aren't trouble.
import printf
import ./findings { Root }
import ./project { File, Id }

pub data Accepted {
  names: List<Text> = [],  // as the report shows them, once each, in the order given
  targets: Set<Id> = Set(),
}

pub data Refusal { message: Text }

pub fn Accepted.new(files: [File], given: [Text]) -> Accepted {
  // Only a phony target, or a missing one that has no command, is ever accepted.
  claim if succeeds {
    every id in result.targets {
      files.get(id) is some(file)
        and (file.role is :phony
          or (file.status is none
            and file.role is not :source
            and (file.role is :placeholder or file.recipe is :idle)))
    }
  }

  claim if given.is_empty() { succeeds and result.targets.is_empty() }

  if given.is_empty() { return Accepted {} }

  names = Set.of(given.map(name => printf.replace_control_chars(name)))
  var targets = Set<Id>(), covered = Set<Text>(), allowed = Set<Text>()
  for id, file in files {
    name = printf.replace_control_chars(file.name)
    if not names.has(name) { continue }

    covered.add(name)
    if can_be_accepted(file) {
      allowed.add(name)
      targets.add(id)
    }
  }

  refused = names.filter(name => not allowed.has(name))
  if refused.is_empty() { return Accepted { names: names.keys(), targets } }

  reasons = refused.map(name => why_refused(name, is_covered: covered.has(name)))
  fail Refusal { message: reasons.join("; ") }
}

fn can_be_accepted(file: File) -> Bool {
  does_nothing = file.role is :placeholder or (file.is_output() and file.recipe is :idle)
  file.role is :phony or (file.status is none and does_nothing)
}

fn why_refused(name: Str, is_covered: Bool) -> Text {
  if not is_covered {
    return "can't accept {name}: the survey covers nothing by that name"
  }

  "can't accept {name}: it's neither phony nor a missing target whose rules do nothing"
}

// Whether this root is an accepted target. A circle is the fault of one
// dependency, whichever file it's named by.
pub fn Accepted.excuses(self, root: Root) -> Bool {
  root.fault is not :circular(_) and @targets.has(root.file)
}
