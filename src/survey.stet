// Puts all the findings about a project together, and names their roots.
import ./accepted { Accepted }
import ./endless
import ./findings { Fault, Finding, Reason, Root, ends_no_sooner, is_named, lasts_until }
import ./forecast { Forecast }
import ./hiding { rests_on_output }
import ./next_build
import ./project { File, Id, Project }
import ./stale
import ./times { Time }

pub type Effect = repeating | repeating_later | stale | tied | hiding | blocked | needless

pub data Section { effect: Effect, findings: List<Finding> }

pub data Survey {
  roots: List<Root>,  // Those that explain the most come first.
  sections: List<Section>,
  routine: List<(Id, Reason)>,  // the rebuilds that aren't a sign of trouble
}

pub fn Survey.new(surveyed: Project, now: Time, meant: Accepted = Accepted {}) -> Survey {
  // Each finding's root is named, and lasts at least as long as the finding.
  claim every each in result.sections {
    every finding in each.findings { is_named(result.roots, finding.root) }
  }

  // An output that's dated in the future can hide edits until then, and so can all that's made from
  // it.
  claim every id in 0..surveyed.files.size {
    every date: Time {
      if date > now
          and surveyed.files[id].role is not :phony
          and rests_on_output(surveyed.files, id, date) {
        any each in result.sections {
          each.effect is :hiding
            and any finding in each.findings { finding.file == id and lasts_until(finding, date) }
        }
      }
    }
  }

  files = surveyed.files
  outlook = Forecast(files, now)
  repeats = endless.repeats(outlook).apart_from(outlook, meant)
  needless = next_build.needless(outlook)
  able_to_hide = hiding.around_circles(files, surveyed.circular, hiding.able_to_hide(outlook))
  sections: List<Section> = [
    section(:repeating, files, repeats.already),
    section(:repeating_later, files, repeats.later),
    section(:stale, files, stale.left_behind(outlook, repeats.is_due)),
    section(:tied, files, stale.tied(outlook, repeats.is_due)),
    section(:hiding, files, able_to_hide),
    section(:blocked, files, next_build.blocked(outlook)),
    section(:needless, files, needless),
  ]

  routine = next_build.routine(outlook, repeats, needless)
  blamed = sections.flat_map(each => each.findings.map(finding => finding.root))
  evident = evident_roots(outlook, surveyed).filter(root => not meant.excuses(root))
  Survey { roots: rank(evident + blamed), sections, routine }
}

// Lists the findings, apart from those about phony targets that no chain passes through.
fn section(effect: Effect, files: [File], found: [Finding?]) -> Section {
  claim result.effect == effect
  claim every id in 0..files.size {
    if files[id].role is not :phony and found.get(id) is some(some(finding)) {
      result.findings.has(finding)
    }
  }

  var is_cited = List.filled(files.size, false)
  for id, file in files {
    if file.role is :phony { continue }

    var at = id
    while found[at]?.reason.input() is some(input) and not is_cited[input] {
      is_cited[input] = true
      at = input
    }
  }

  var kept = List<Finding>()
  for id, file in files {
    finding = found[id] else continue
    if file.role is not :phony or is_cited[id] { kept.push(finding) }
  }

  Section { effect, findings: kept }
}

// A finding blames only one root. This also finds the ones behind it, which would otherwise come to
// light one at a time, as each was mended.
fn evident_roots(outlook: Forecast, surveyed: Project) -> List<Root> {
  // Says whether each file's time matters. A target that never appears does no harm by itself, as
  // with `all: a.o ;`, so its inputs only matter if it does.
  var is_compared = List.filled(outlook.files.size, false)
  for id, file in reverse outlook.files {
    if not file.is_output() or (outlook.never_appears(id) and not is_compared[id]) { continue }

    is_compared[id] = true
    for input in file.inputs { is_compared[input] = true }
  }

  var roots = List<Root>()
  for id in 0..outlook.files.size {
    root = (outlook.absent_root(id) else outlook.future_root(id)) else continue
    if is_compared[id] or root.fault is :missing_input { roots.push(root) }
  }

  for edge in surveyed.circular {
    roots.push(Root { file: edge.file, fault: :circular(edge.input), expiry: :permanent })
  }

  for own in surveyed.own_folders {
    roots.push(Root { file: own.folder, fault: :own_folder(own.output), expiry: :permanent })
  }

  roots
}

// Names each root once, with its latest expiry, and puts the most often blamed first.
fn rank(blamed: [Root]) -> List<Root> {
  claim every root in blamed { is_named(result, root) }
  claim every root in result { blamed.has(root) }

  var tally = Map<(Id, Fault), (Root, Int)>()
  for at, root in blamed {
    invariant every key, entry in tally {
      key == (entry.0.file, entry.0.fault) and blamed.has(entry.0)
    }

    invariant every done in blamed[..at] {
      tally.get((done.file, done.fault)) is some(entry)
        and ends_no_sooner(entry.0.expiry, done.expiry)
    }

    edit entry = tally.get_or_insert((root.file, root.fault), (root, 0))
    if root.expiry.outlasts(entry.0.expiry) { entry.0 = root }
    entry.1 += 1
  }

  tally.values().sorted_by(((_, count)) => -count).map(((root, _)) => root)
}
