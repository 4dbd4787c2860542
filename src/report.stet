// Words a survey for people: the roots first, and then the chains that lead from each.
import printf
import ./findings { Expiry, Fault, Reason, Root, ends_no_sooner }
import ./project { File, Id, Project }
import ./survey { Effect, Section, Survey }
import ./times { Time }

const few_roots = 5

pub type Report { files: [File], has_inputs: List<Bool>, now: Time }

pub fn Report.new(surveyed: Project, now: Time) -> Report {
  Report { files: surveyed.files, has_inputs: surveyed.which_have_inputs(), now }
}

// How much of the build the survey was given, and what it was told is meant.
pub data Scope {
  unsearched: List<Text> = [],  // the links that the search for lists kept out of
  goals: List<Text> = [],
  databases: Int = 0,
  accepted: List<Text> = [],
}

// A future output with no inputs may be a folder of sources, or have been edited by hand. Touching
// it is safe, since it has no input whose edit could stay hidden.
table fault_heading(fault: Fault, has_inputs: Bool) -> Str {
  :future_input   | _     => "Inputs dated in the future. Touch each."
  :future_output  | true  => "Outputs dated in the future. Remove each: touching one would keep any edit hidden."
  :future_output  | false => "Outputs dated in the future that have no inputs. Touch each."
  :once_ahead     | _     => "Outputs whose future dates have passed, but hid an edit first. Remove each."
  :vanished_input | _     => "Missing inputs whose rules are empty. Restore each, or remove the list that names it."
  :phony_input    | _     => "Phony targets that real outputs depend on. If that isn't meant, make each order-only."
  :lagging_link   | _     => "Links that stay older than an input. Make each link's target depend on that input."
  :missing_input  | _     => "Missing inputs that no rule makes. Restore each, or remove the list that names it."
  :tied_input     | _     => "Inputs that may have changed just after an output was made. Rebuild those outputs."
  :rounded_output | _     => "Outputs rounded to whole seconds, which may be all that makes them look old."
  :circular(_)    | _     => "Circular dependencies. Break each: a circle may rebuild forever, which this report doesn't trace."
  :own_folder(_)  | _     => "Folders that outputs in them depend on. Make each order-only: it may cause endless rebuilds, which this report doesn't trace."
}

table effect_heading(effect: Effect) -> Str {
  :repeating       => "REBUILT BY EVERY BUILD"
  :repeating_later => "REBUILT BY EVERY BUILD, ONCE THEIR OWN DATES HAVE PASSED"
  :stale           => "WRONGLY LEFT ALONE, OR MADE FROM SOMETHING THAT IS"
  :tied            => "PERHAPS WRONGLY LEFT ALONE, OR MADE FROM SOMETHING THAT IS"
  :hiding          => "ABLE TO HIDE EDITS"
  :blocked         => "CAN'T BE BUILT"
  :needless        => "REBUILT ONCE, PERHAPS NEEDLESSLY"
}

// A tree that was built by a fast clock has thousands of roots, so unless `names_all` is set, this
// names the first few of each kind and sums up the rest.
pub fn Report.summary(self, found: Survey, names_all: Bool, scope: Scope = Scope {}) -> Text {
  var text = @opening(scope)
  if found.roots.is_empty() { return text + "No trouble found.\n" }

  text.add("\nROOTS OF THE TROUBLE ({found.roots.size})\n")
  for heading, roots in @by_heading(found.roots) { text.add(@group(heading, roots, names_all)) }
  text
}

// The lines that say what was surveyed.
fn Report.opening(self, scope: Scope) -> Text {
  outputs = @files.count(file => file.is_output()).with_noun("output", "outputs")
  total =
    @files.count(file => file.is_listed and file.role is not :phony).with_noun("file", "files")
  var text = "Surveyed {total} ({outputs}) at {times.show(@now)}.\n"
  if not scope.goals.is_empty() {
    text.add("For make's goals: {printf.replace_control_chars(scope.goals.join(" "))}\n")
  }

  if scope.databases > 1 {
    text.add("Only the last of {scope.databases} databases was read.\n")
  }

  for link in scope.unsearched {
    text.add("Not searched for lists, since it's a link: {printf.replace_control_chars(link)}\n")
  }

  rounded = @files.count(
    file => file.is_listed and file.modified() is some(date) and times.is_rounded(date)
  )
  if rounded > 0 {
    text.add("{rounded.with_noun("time is", "times are")} rounded to whole seconds.\n")
  }

  if not scope.accepted.is_empty() { text.add("Accepted as meant: {scope.accepted.join(" ")}\n") }

  text
}

// Groups the roots, in the order of the first of each kind.
fn Report.by_heading(self, roots: [Root]) -> Map<Text, List<Root>> {
  var groups = Map<Text, List<Root>>()
  for root in roots {
    // The two headings for future outputs stand together, whichever is needed first.
    if root.fault is :future_output {
      for has_inputs in [true, false] {
        _ = groups.get_or_insert(fault_heading(root.fault, has_inputs), [])
      }
    }

    groups.get_or_insert(fault_heading(root.fault, @has_inputs[root.file]), []).push(root)
  }

  groups
}

fn Report.group(self, heading: Str, roots: [Root], names_all: Bool) -> Text {
  if roots.is_empty() { return "" }

  var text = "  {heading}\n"
  named = if names_all { roots } else { roots.first_items(few_roots) }
  for root in named { text.add("    {@root_line(root)}\n") }
  if named.size < roots.size { text.add("    {@others_line(roots[named.size..])}\n") }
  text
}

pub fn Report.chains(self, found: Survey) -> Text {
  var text = ""
  for section in found.sections {
    if not section.findings.is_empty() { text.add(@section(section)) }
  }

  if not found.routine.is_empty() {
    text.add("\nREBUILT ONCE, AS USUAL ({found.routine.size})\n")
  }

  for (id, reason) in found.routine { text.add("    {@evidence(id, reason)}\n") }

  text
}

fn Report.section(self, section: Section) -> Text {
  var text = "\n{effect_heading(section.effect)} ({section.findings.size})\n"
  for root, group in section.findings.group_by(finding => finding.root) {
    text.add("  Because of {@name(root.file)}; {@expiry(root.expiry)}\n")
    for finding in group { text.add("    {@evidence(finding.file, finding.reason)}\n") }
  }

  text
}

fn Report.root_line(self, root: Root) -> Text {
  detail = match root.fault {
    :circular(input) => " depends on {@name(input)}"
    :own_folder(output) => " holds {@name(output)}"
    else => ""
  }

  "{@described(root.file)}{detail}; {@root_expiry(root)}"
}

// A change time can show that an output has hidden an edit, but never that it hasn't: a chmod, a
// copy or the fast clock itself may have moved it past the edit. A hidden edit outlasts the date.
fn Report.root_expiry(self, root: Root) -> Text {
  is_unsure = root.fault is :future_output and root.expiry is :at(_)
  @expiry(root.expiry) + if is_unsure { ", unless it has hidden an edit by then" } else { "" }
}

fn Report.others_line(self, others: [Root]) -> Text {
  last = longest_lasting(others)
  count = others.size.with_commas()
  "and {count} more, which --roots lists; the longest-lasting {@root_expiry(last)}"
}

fn longest_lasting(roots: [Root]) -> Root {
  require not roots.is_empty()
  claim roots.has(result) and every root in roots { ends_no_sooner(result.expiry, root.expiry) }

  var last = roots[0]
  for root in roots {
    if root.expiry.outlasts(last.expiry) { last = root }
  }

  last
}

fn Report.evidence(self, id: Id, reason: Reason) -> Text {
  predicate: Text = match reason {
    :missing => "has to be made"
    :dated_ahead => "is dated in the future"
    :older_than(input) => "is older than {@described(input)}"
    :input_absent(input) => "depends on {@described(input)}, which never appears"
    :input_rebuilt(input) => "depends on {@name(input)}, which is rebuilt"
    :target_rebuilt(input) => "depends on {@followed(input)}, which is rebuilt"
    :input_unavailable(input) => "needs {@described(input)}, which can't be made"
    :input_ahead(input) => "depends on {@described(input)}, which is dated in the future"
    :input_repeats(input) => "depends on {@followed(input)}, which keeps being rebuilt"
    :input_will_repeat(input) => "depends on {@followed(input)}, which will keep being rebuilt"
    :made_from(input) => "is made from {@name(input)}"
    :misses_rebuild(input) => "is left alone although {@followed(input)} is rebuilt"
    :misses_edit(input) => {
      written = @files[id].status?.changed else panic("only a file that exists is left alone")
      "was really written by {times.show(written)}, before {@described(input)}"
    }
    :ties_with(input) if @files[input].modified() == @files[id].modified() =>
      "has the same time as {@described(input)}"
    :ties_with(input) => "is in the same second as {@described(input)}, whose time is rounded"
    :lags_behind(input) => "has its target's time, and so stays behind {@described(input)}"
  }

  "{@described(id)} {predicate}"
}

// An expiry is rounded up, since an output on a disk that keeps whole seconds needs that long.
fn Report.expiry(self, expiry: Expiry) -> Text {
  :at(exact) = expiry else return "never expires by itself"
  end = times.round_up(exact)
  if end <= @now { return "expires with the next build" }
  "expires {times.show(end)}, in {times.show_span(end - @now)}"
}

fn Report.name(self, id: Id) -> Text { printf.replace_control_chars(@files[id].name) }

// A file's name, and where it leads if it's a link, since a chain may go on from there.
fn Report.followed(self, id: Id) -> Text {
  place = @files[id].leads_to else return @name(id)
  "{@name(id)} -> {printf.replace_control_chars(place)}"
}

// A file's name, and what was found on the disk.
fn Report.described(self, id: Id) -> Text {
  file = @files[id]
  if file.role is :phony { return "{@name(id)} (phony)" }

  state = if file.modified() is some(date) { times.show(date) } else { "missing" }
  stored = file.status?.misread else return "{@followed(id)} ({state})"
  "{@followed(id)} ({times.show(stored)}, which make reads as {state})"
}
