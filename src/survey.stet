// Puts all the findings about a project together, and names their roots.
import ./findings { Fault, Finding, Reason, Root }
import ./forecast { Forecast }
import ./next_build
import ./project { File, Id, Project }
import ./times { Time }

pub type Effect = | blocked

pub data Section { effect: Effect, findings: List<Finding> }

pub data Survey {
  roots: List<Root>,  // Those that explain the most come first.
  sections: List<Section>,
  routine: List<(Id, Reason)>,  // the rebuilds that aren't a sign of trouble
}

pub fn Survey.new(surveyed: Project, now: Time) -> Survey {
  files = surveyed.files
  outlook = Forecast(files, now)
  sections: List<Section> = [section(:blocked, files, next_build.blocked(outlook))]

  var routine = List<(Id, Reason)>()
  for id in 0..files.size {
    if next_build.rebuild_reason(outlook, id) is some(reason) { routine.push((id, reason)) }
  }

  blamed = sections.flat_map(each => each.findings.map(finding => finding.root))
  Survey { roots: rank(evident_roots(surveyed) + blamed), sections, routine }
}

// Lists the findings, apart from those about phony targets that no chain passes through.
fn section(effect: Effect, files: [File], found: [Finding?]) -> Section {
  var kept = List<Finding>(), is_cited = List.filled(files.size, false)
  for id in reverse 0..files.size {
    finding = found[id] else continue
    if files[id].role is :phony and not is_cited[id] { continue }
    if finding.reason.input() is some(input) { is_cited[input] = true }
    kept.push(finding)
  }

  kept.reverse()
  Section { effect, findings: kept }
}

// A finding blames only one root. This also finds the ones behind it, which would otherwise come to
// light one at a time, as each was mended.
fn evident_roots(surveyed: Project) -> List<Root> {
  var roots = List<Root>()
  for id, file in surveyed.files {
    if file.role is :source and file.status is none {
      roots.push(Root { file: id, fault: :missing_input, expiry: :permanent })
    }
  }

  for edge in surveyed.circular {
    roots.push(Root { file: edge.file, fault: :circular(edge.input), expiry: :permanent })
  }

  roots
}

// Names each root once, with its latest expiry, and puts the most often blamed first.
fn rank(blamed: [Root]) -> List<Root> {
  var tally = Map<(Id, Fault), (Root, Int)>()
  for root in blamed {
    edit entry = tally.get_or_insert((root.file, root.fault), (root, 0))
    if root.expiry.outlasts(entry.0.expiry) { entry.0 = root }
    entry.1 += 1
  }

  tally.values().sorted_by(((_, count)) => -count).map(((root, _)) => root)
}
