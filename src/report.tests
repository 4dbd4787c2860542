// Reads the printed reports of random projects as a person would, and checks what they say against
// the files and the model of make.
import random
import time
import ./accepted { Accepted }
import ./machine { Machine, for_random_projects }
import ./project { Project }
import ./samples { at, now }

// An indented line that starts with a file.
data Line {
  heading: Text,      // its section's, or for a root, the one above its group
  expiry: Text = "",  // its own, or else that of the "Because of" above it
  root: Id?,          // from the "Because of" above it
  file: Id,
  input: Id?,   // the other file that it names
  behind: Id?,  // the same, or where that's said to lead if it's a link
  words: Text,  // what it says of the file, with X for the input
}

data Reading { files: List<File>, roots: List<Line> = [], links: List<Line> = [] }

fn named_files(text: Str) -> List<Id> {
  text.words().filter_map(
    word => Id.of(try (try word.trim_chars(ascii_set(",;")).strip_prefix("f")).to_int())
  )
}

fn with_target(file: File) -> Text {
  if file.leads_to is some(place) { "{file.name} -> {place}" } else { file.name }
}

fn as_on_disk(file: File) -> Text {
  state = if file.modified() is some(date) { times.show(date) } else { "missing" }
  "{with_target(file)} ({if file.role is :phony { "phony" } else { state }})"
}

fn read(files: [File], meant: Accepted = Accepted {}) -> Reading {
  made = Project { files }
  found = Survey(made, now, meant)
  wording = Report(made, now)
  printed = wording.summary(found, names_all: true) + wording.chains(found)

  var reading = Reading { files }, heading = "", root: Id? = none, expiry = ""
  var is_among_roots = false
  for text in printed.lines() {
    if not text.starts_with(" ") {
      heading = text.cut_text(" (").0
      root = none
      expiry = ""
      is_among_roots = heading == "ROOTS OF THE TROUBLE"
    } else if text.starts_with("  Because of ") {
      root = named_files(text)[0]
      expiry = text.cut_text("; ").1 else ""
    } else if not text.starts_with("    ") {
      heading = text.trim_start()
    } else if is_among_roots {
      (start, own_expiry) = text.trim_start().cut_text("; ")
      reading.roots.push(Line {
        ..read_line(files, heading, none, start),
        expiry: own_expiry else "",
      })
    } else {
      reading.links.push(Line { ..read_line(files, heading, root, text.trim_start()), expiry })
    }
  }

  reading
}

fn read_line(files: [File], heading: Str, root: Id?, text: Str) -> Line {
  named = named_files(text)
  rest = text.strip_prefix(as_on_disk(files[named[0]])) else panic("a wrong time or link: {text}")
  var line = Line { heading, root, file: named[0], input: none, behind: none, words: rest.trim() }
  input = named.get(1) else return line

  line.input = input
  line.behind = if rest.contains(with_target(files[input])) {
    Machine(files).follow(input)
  } else {
    input
  }

  for form in [as_on_disk(files[input]), with_target(files[input]), files[input].name] {
    line.words = line.words.replace(form, "X")
  }

  line
}

fn for_reports(seed: u32, check: fn(Reading)) {
  for_random_projects(seed, count: 50, files => {
    // Some files were really written well before their dates.
    var skewed = copy files
    for edit file in skewed {
      if edit file.status is some(status) and [at(-10), at(20)].has(status.modified) {
        status.changed = at(-25)
      }
    }

    check(read(skewed))
  })
}

// There's one just after each future date that the random projects use, and one a second later.
const build_times: List<Time> = [at(10), at(10) + 200, at(11), at(20), at(21), at(30), at(31)]

// What the model of make does with a project.
data Facts {
  files: List<File>,
  after_first: Machine,
  first: Set<Id>,
  second: Set<Id>,
  some_day: Set<Id>,  // what any build after the first rebuilds
}

fn Facts.new(files: [File]) -> Facts {
  var model = Machine(files)
  first = model.make()
  after_first = copy model
  second = model.make()
  var some_day = copy second
  for moment in build_times {
    model.clock = moment
    for _ in 0..2 { some_day.add_all(model.make()) }
  }

  Facts { files, after_first, first, second, some_day }
}

fn Facts.bear_out(self, line: Line) -> Bool {
  file = @files[line.file]
  own = file.modified()
  id = line.input else return match line.words {
    "has to be made" => own is none and @first.has(line.file)
    "is dated in the future" => own is some(date) and date > now
    else => false
  }

  model = @after_first
  behind = line.behind else id
  other = @files[id].modified()
  is_left_alone = not @first.has(line.file) and not model.failed.has(line.file)
  if line.words == "needs X, which can't be made" {
    return (file.inputs + file.order_only).has(id) and model.failed.has(id)
  }

  file.inputs.has(id) and match line.words {
    "is made from X" => true
    "is older than X" => is_before(own, other)
    "depends on X, which never appears" => model.stat(id) is none and not model.failed.has(id)
    "depends on X, which is rebuilt" => @first.has(id) and @first.has(model.follow(id))
    "depends on X, which is dated in the future" => is_before(now, other)
      and (model.stat(line.file) is none or is_before(model.stat(line.file), model.stat(id)))
    "depends on X, which keeps being rebuilt" => @second.has(behind)
    "depends on X, which will keep being rebuilt" =>
      @some_day.has(behind) and not @second.has(behind) and is_before(now, own)
    "is left alone although X is rebuilt" => is_left_alone and @first.has(behind)
    "has the same time as X" => is_left_alone and own is not none and own == other
    "is in the same second as X, whose time is rounded" =>
      is_left_alone and own != other and own.map(date => date - date % times.second) == other
    "has its target's time, and so stays behind X" => file.role is :link(_)
      and @some_day.has(line.file)
      and (is_before(model.stat(line.file), model.stat(id)) or @some_day.has(behind))
    else => file.status is some(status)
      and line.words == "was really written by {times.show(status.changed)}, before X"
      and is_left_alone
      and is_before(status.changed, other)
  }
}

fn is_before(one: Time?, other: Time?) -> Bool {
  one is some(first) and other is some(second) and first < second
}

test "each line of a chain is true of its two files" (seed: u32) {
  for_reports(seed, reading => {
    facts = Facts(reading.files)
    expect reading.links.filter(line => not facts.bear_out(line)) == []
  })
}

// The lines that a reader could go on to from this one.
fn Reading.next_lines(self, line: Line) -> List<Line> {
  @links.filter(
    next => [line.input, line.behind].has(next.file)
      and if line.root is none {
        next.heading.starts_with("REBUILT")
      } else {
        next.root == line.root and next.heading.cut(',').0 == line.heading.cut(',').0
      }
  )
}

// An ordinary rebuild has no root, so its chain ends at a missing file or at two times.
fn Reading.has_whole_chain(self, line: Line) -> Bool {
  is_end = if line.root is some(root) {
    [line.file, line.behind else Machine(@files).follow(line.file)].has(root) or line.input == root
  } else {
    line.words is "has to be made" | "is older than X"
  }

  is_end or @next_lines(line).any(next => @has_whole_chain(next))
}

test "following the lines ends at the root that's blamed, and the report names it" (seed: u32) {
  for_reports(seed, reading => {
    expect reading.links.filter(line => not reading.has_whole_chain(line)) == []
    named = reading.roots.map(line => line.file)
    expect reading.links.all(line => if line.root is some(root) { named.has(root) } else { true })
  })
}

fn Reading.listed(self, heading: Str) -> Set<Id> {
  Set.of(@links.filter(line => line.heading.starts_with(heading)).map(line => line.file))
}

test "each rebuild is printed, and each output that's dated ahead or made from one" (seed: u32) {
  for_reports(seed, reading => {
    facts = Facts(reading.files)
    later = reading.listed("REBUILT BY EVERY BUILD, ONCE")
    expect reading.listed("REBUILT BY EVERY BUILD").difference(later) == facts.second
    expect reading.listed("REBUILT ONCE") == facts.first.difference(facts.second)

    var can_hide = Set<Id>()
    for id, file in reading.files {
      is_ahead = file.is_output() and is_before(now, file.modified())
      if is_ahead or file.inputs.any(input => can_hide.has(input)) { can_hide.add(id) }
      if file.is_output() {
        expect reading.listed("ABLE TO HIDE").has(id) == can_hide.has(id)
      }
    }
  })
}

// When the line says that its problem ends, or none if that's never.
fn Line.end(self) -> Time? {
  if @expiry == "never expires by itself" { return none }
  if @expiry == "expires with the next build" { return now }

  (date, wait) = @expiry.trim_prefix("expires ").cut_text(", in ")
  end = times.from_parts((time.parse(date) else panic("a bad date: {date}")).seconds(), 0)
  expect wait?.cut(',').0 == times.show_span(end - now)
  end
}

// Whether the line's problem is still there after the first build at `end`.
fn Line.outlives(self, files: [File], end: Time) -> Bool {
  var model = Machine(files), rebuilt = Set<Id>()
  for moment in [now] + build_times.filter(each => each < end) + [end] {
    model.clock = max(model.clock, moment)
    rebuilt.add_all(model.make())
  }

  if @heading.starts_with("REBUILT") { return model.make().has(@file) }
  if @heading == "CAN'T BE BUILT" { return true }
  if files[@file].role is not :output or model.failed.has(@file) { return false }

  // A target that never appears only passes its inputs' problems on, and has no old file to
  // replace.
  is_old = not rebuilt.has(@file) and not model.unwritten.has(@file)
  if @heading.starts_with("PERHAPS") { return is_old }
  if @heading.starts_with("WRONGLY") { return model.is_stale(@file) or is_old }

  var edited = Machine(files)
  edited.clock = end
  for id, file in files {
    if file.role is :source { edited.write(id) }
  }

  _ = edited.make()
  edited.is_stale(@file)
}

test "no problem outlives the expiry that's printed above it, or at its root" (seed: u32) {
  for_reports(seed, reading => {
    for line in reading.links {
      if line.root is none { continue }
      end = line.end()
      if end is some(last) {
        expect (line, line.outlives(reading.files, last)) == (line, false)
      }

      expect reading.roots.any(
        root => root.file == line.root
          and (root.end() is none or root.end() == end or is_before(end, root.end()))
      )
    }
  })
}

// Whether this is an output that's really written, or one that never appears but holds one up.
fn Facts.is_real_output(self, id: Id) -> Bool {
  @files[id].is_output() and (not @after_first.unwritten.has(id) or @is_compared(id))
}

fn Facts.is_compared(self, id: Id) -> Bool {
  any user in id + 1..@files.size { @files[user].inputs.has(id) and @is_real_output(user) }
}

// Whether a root is what its heading calls it.
fn Reading.is_rightly_named(self, root: Line, facts: Facts) -> Bool {
  file = @files[root.file]
  is_ahead = is_before(now, file.modified())
  is_blamed = @links.any(line => line.root == root.file)
  is_compared = facts.is_compared(root.file)
  has_inputs = not file.inputs.is_empty()
  match root.heading.cut('.').0 {
    "Inputs dated in the future" => is_ahead and is_compared and not file.is_output()
    "Outputs dated in the future" => is_ahead and file.role is :output and has_inputs
    "Outputs dated in the future that have no inputs" =>
      is_ahead and file.role is :output and not has_inputs
    "Outputs whose future dates have passed, but hid an edit first" => file.role is :output
      and has_inputs
      and not is_ahead
      and is_before(file.status?.changed, file.modified())
    "Missing inputs whose rules are empty" => (file.role is :placeholder
        or facts.after_first.unwritten.has(root.file))
      and file.status is none
      and is_compared
    "Missing inputs that no rule makes" => file.role is :source and file.status is none
    "Phony targets that real outputs depend on" => file.role is :phony and is_compared
    "Links that stay older than an input" => file.role is :link(_) and is_blamed
    "Inputs that may have changed just after an output was made" => is_compared and is_blamed
    "Outputs rounded to whole seconds, which may be all that makes them look old" =>
      file.is_output() and file.modified() is some(date) and date % times.second == 0
    else => false
  }
}

test "each root is what it's called, and each future date that's compared is a root" (seed: u32) {
  for_reports(seed, reading => {
    facts = Facts(reading.files)
    expect reading.roots.filter(root => not reading.is_rightly_named(root, facts)) == []
    for id, file in reading.files {
      if not facts.is_real_output(id) { continue }
      for compared in [id] + file.inputs {
        ahead = Machine(reading.files).follow(compared)
        date = reading.files[ahead].modified()
        if reading.files[ahead].role is :phony or not is_before(now, date) { continue }
        expect reading.roots.any(root => root.file == ahead and not is_before(root.end(), date))
      }
    }
  })
}

// Passes on each report, the same with some targets accepted, and those targets.
fn for_accepting(seed: u32, check: fn(Reading, Reading, Set<Id>)) {
  var rng = random.new(seed)
  for_reports(seed, whole => {
    var chosen = List<Id>()
    for id, file in whole.files {
      does_nothing = file.role is :placeholder or file.recipe is :idle
      can_force = file.role is :phony or (file.status is none and does_nothing)
      if can_force and rng.below(3) > 0 { chosen.push(id) }
    }

    meant = Accepted(whole.files, chosen.map(id => "f{id}"))
    check(whole, read(whole.files, meant), Set.of(chosen))
  })
}

fn Line.is_endless(self) -> Bool { @heading.starts_with("REBUILT BY EVERY BUILD") }

test "after accepting, each line is still true, and each chain ends at a named root" (seed: u32) {
  for_accepting(seed, (_, reading, _) => {
    facts = Facts(reading.files)
    expect reading.links.filter(line => not facts.bear_out(line)) == []
    expect reading.links.filter(line => not reading.has_whole_chain(line)) == []
    named = reading.roots.map(line => line.file)
    expect reading.links.all(line => if line.root is some(root) { named.has(root) } else { true })
  })
}

test "accepting only takes away those roots, and lines about endless rebuilds" (seed: u32) {
  for_accepting(seed, (whole, reading, chosen) => {
    others = whole.roots.filter(root => not chosen.has(root.file))
    expect reading.roots.size == others.size and others.all(root => reading.roots.has(root))

    // A line may come to show where its input leads.
    kept = whole.links.filter(line => not line.is_endless())
    expect reading.links
        .filter(line => not line.is_endless())
        .map(line => Line { ..line, behind: none })
      == kept.map(line => Line { ..line, behind: none })

    for line in reading.links {
      expect whole.links.any(
        before => (before.file, before.heading, before.expiry)
          == (line.file, line.heading, line.expiry)
      )
    }
  })
}

test "an endless rebuild is left out just if only accepted targets keep it going" (seed: u32) {
  for_accepting(seed, (whole, reading, chosen) => {
    // What make would go on rebuilding, long after every date, if those targets were old files.
    var model = Facts(whole.files).after_first
    for id in chosen {
      if model.stat(id) is not none or model.files[id].role is :link(_) { continue }
      model.files[id].role = :source
      model.dates[id] = at(-99)
    }

    model.clock = at(9999)
    for _ in 0..2 { _ = model.make() }
    unmeant = model.make()

    listed = reading.listed("REBUILT BY EVERY BUILD")
    for line in whole.links.filter(line => line.is_endless()) {
      if line.root is some(root) and not chosen.has(root) {
        expect reading.links.has(line)
      } else if whole.files[line.file].role is :link(_) {
        // It may also stay older than an input, which isn't named while it's forced (README.md).
        expect unmeant.has(line.file) or not listed.has(line.file)
      } else {
        expect (line, listed.has(line.file)) == (line, unmeant.has(line.file))
      }
    }
  })
}
