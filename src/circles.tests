// Surveys lists whose rules may go round in circles, and checks the warning about hidden edits,
// and the advice that goes with it, against the rules themselves.
import ./disk { Sighting }
import ./findings { Finding }
import ./listed { project_with, summary_of }
import ./project { Id, Project, Status }
import ./samples { at, now }
import ./survey { Survey }
import ./times { Time }

// p and q are phony.
table Name | hours_ahead: Int {
  a        | 1
  b        | 2
  c        | 2
  d        | -1
  e        | -2
  f        | -3
  p        | 3
  q        | -1
}

data Dependency { output: Name, input: Name, is_order_only: Bool }

fn Name.date(self) -> Time { at(@hours_ahead * 3600) }

// The last date of a future output that this one is made from, counting itself.
fn warned_until(start: Name, dependencies: [Dependency]) -> Time? {
  var reached = Set.of([start])
  for _ in Name.all {
    for each in dependencies {
      if reached.has(each.output) and not each.is_order_only { reached.add(each.input) }
    }
  }

  reached.keys()
    .filter(name => name is not :p | :q and dependencies.any(each => each.output == name))
    .map(name => name.date())
    .filter(date => date > now)
    .max()
}

// Whether the chain from this file gets to its root in so many lines.
fn leads_to_root(warnings: [Finding], id: Id, lines: Int) -> Bool {
  finding = warnings.first_where(each => each.file == id) else return false
  input = finding.reason.input() else return finding.root.file == id
  lines > 1
    and warnings.any(each => each.file == input and each.root == finding.root)
    and leads_to_root(warnings, input, lines - 1)
}

fn project_of(dependencies: [Dependency]) -> Project {
  lists = dependencies.map(each => {
    bar = if each.is_order_only { "|" } else { "" }
    "{each.output.name}: {bar} {each.input.name}\n.PHONY: p q"
  })

  project_with(lists, text => {
    name = Name.from_name(text) else panic("only those names are used")
    status = Status { modified: name.date(), changed: now, identity: (1, Int(name)) }
    Sighting { status, place: text }
  })
}

test "just what's made from a future output can hide edits, and its chain leads there" (
  dependencies: List<Dependency>,
) {
  made = project_of(dependencies)
  warnings = Survey(made, now).sections
    .filter(section => section.effect is :hiding)
    .flat_map(section => section.findings)
  for each in dependencies {
    if each.output is :p | :q { continue }
    id = made.ids[each.output.name]
    expiry = warnings.first_where(warning => warning.file == id)?.root.expiry
    expect expiry == warned_until(each.output, dependencies).map(date => findings.Expiry.at(date))
  }

  expect warnings.all(warning => leads_to_root(warnings, warning.file, Name.all.size))
}

test "a future output is to be removed just if its rules make it from another file" (
  dependencies: List<Dependency>,
) {
  summary = summary_of(project_of(dependencies))
  var advice = Map<Text, Text>(), heading = ""
  for line in summary.lines() {
    if not line.starts_with("    ") {
      heading = line
    } else if heading.contains("dated in the future") {
      advice[line.trim().cut(' ').0] = heading
    }
  }

  for output in dependencies.map(each => each.output) {
    if output is :p | :q or output.date() < now { continue }

    has_inputs = dependencies.any(
      each => each.output == output and each.input != output and not each.is_order_only
    )
    given = advice.get(output.name) else panic("{output.name} isn't named")
    expect given.contains("Remove each") == has_inputs
    expect given.contains("Touch each") == not has_inputs
  }
}
