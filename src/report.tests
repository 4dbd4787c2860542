// Reads the printed reports of random projects as a person would, and checks what they say against
// the files and the model of make.
import ./machine { Machine, for_random_projects }
import ./project { Project }
import ./samples { at, now }

// An indented line that starts with a file.
data Line {
  heading: Text,
  root: Id?,  // from the "Because of" above it
  file: Id,
  input: Id?,   // the other file that it names
  behind: Id?,  // the same, or where that's said to lead if it's a link
  words: Text,  // what it says of the file, with X for the input
}

data Reading { files: List<File>, roots: List<Line> = [], links: List<Line> = [] }

const repeating = "REBUILT BY EVERY BUILD"
const repeating_later = "REBUILT BY EVERY BUILD, ONCE THEIR OWN DATES HAVE PASSED"

fn named_files(text: Str) -> List<Id> {
  text.words().filter_map(
    word => Id.of(try (try word.trim_chars(ascii_set(",;")).strip_prefix("f")).to_int())
  )
}

fn with_target(file: File) -> Text {
  if file.leads_to is some(place) { "{file.name} -> {place}" } else { file.name }
}

fn as_on_disk(file: File) -> Text {
  state = if file.modified() is some(date) { times.show(date) } else { "missing" }
  "{with_target(file)} ({if file.role is :phony { "phony" } else { state }})"
}

fn read(files: [File]) -> Reading {
  found = Survey(Project { files }, now)
  wording = Report { files, now }
  printed = wording.summary(found, names_all: true) + wording.chains(found)

  var reading = Reading { files }, heading = "", root: Id? = none
  for text in printed.lines() {
    if not text.starts_with(" ") {
      heading = text.cut_text(" (").0
      root = none
    } else if text.starts_with("  Because of ") {
      root = named_files(text)[0]
    } else if text.starts_with("    ") {
      line = read_line(files, heading, root, text.trim_start())
      if heading.starts_with("ROOTS") { reading.roots.push(line) } else { reading.links.push(line) }
    }
  }

  reading
}

fn read_line(files: [File], heading: Str, root: Id?, text: Str) -> Line {
  named = named_files(text)
  rest = text.strip_prefix(as_on_disk(files[named[0]])) else panic("a wrong time or link: {text}")
  var line = Line { heading, root, file: named[0], input: none, behind: none, words: rest.trim() }
  input = named.get(1) else return line

  line.input = input
  line.behind = if rest.contains(with_target(files[input])) {
    Machine(files).follow(input)
  } else {
    input
  }

  for form in [as_on_disk(files[input]), with_target(files[input]), files[input].name] {
    line.words = line.words.replace(form, "X")
  }

  line
}

fn for_reports(seed: u32, check: fn(Reading)) {
  for_random_projects(seed, count: 50, files => {
    // Some files were really written well before their dates.
    var skewed = copy files
    for edit file in skewed {
      if edit file.status is some(status) and [at(-10), at(20)].has(status.modified) {
        status.changed = at(-25)
      }
    }

    check(read(skewed))
  })
}

// What the model of make does with a project.
data Facts {
  files: List<File>,
  after_first: Machine,
  first: Set<Id>,
  second: Set<Id>,
  some_day: Set<Id>,  // what any build after the first rebuilds
}

fn Facts.new(files: [File]) -> Facts {
  var model = Machine(files)
  first = model.make()
  after_first = copy model
  second = model.make()
  var some_day = copy second
  for time in [at(10), at(10) + 200, at(11), at(20), at(21), at(30), at(31)] {
    model.clock = time
    for _ in 0..2 { some_day.add_all(model.make()) }
  }

  Facts { files, after_first, first, second, some_day }
}

fn Facts.bear_out(self, line: Line) -> Bool {
  file = @files[line.file]
  own = file.modified()
  id = line.input else return match line.words {
    "has to be made" => own is none and @first.has(line.file)
    "is dated in the future" => own is some(date) and date > now
    else => false
  }

  model = @after_first
  behind = line.behind else id
  other = @files[id].modified()
  is_left_alone = not @first.has(line.file) and not model.failed.has(line.file)
  if line.words == "needs X, which can't be made" {
    return (file.inputs + file.order_only).has(id) and model.failed.has(id)
  }

  file.inputs.has(id) and match line.words {
    "is made from X" => true
    "is older than X" => is_before(own, other)
    "depends on X, which never appears" => model.stat(id) is none and not model.failed.has(id)
    "depends on X, which is rebuilt" => @first.has(id) and @first.has(model.follow(id))
    "depends on X, which is dated in the future" => is_before(now, other)
      and (model.stat(line.file) is none or is_before(model.stat(line.file), model.stat(id)))
    "depends on X, which keeps being rebuilt" => @second.has(behind)
    "depends on X, which will keep being rebuilt" =>
      @some_day.has(behind) and not @second.has(behind) and is_before(now, own)
    "is left alone although X is rebuilt" => is_left_alone and @first.has(behind)
    "has the same time as X" => is_left_alone and own is not none and own == other
    "is in the same second as X, whose time is rounded" =>
      is_left_alone and own != other and own.map(date => date - date % times.second) == other
    "has its target's time, and so stays behind X" => file.role is :link(_)
      and @some_day.has(line.file)
      and (is_before(model.stat(line.file), model.stat(id)) or @some_day.has(behind))
    else => file.status is some(status)
      and line.words == "was really written by {times.show(status.changed)}, before X"
      and is_left_alone
      and is_before(status.changed, other)
  }
}

fn is_before(one: Time?, other: Time?) -> Bool {
  one is some(first) and other is some(second) and first < second
}

test "each line of a chain is true of its two files" (seed: u32) {
  for_reports(seed, reading => {
    facts = Facts(reading.files)
    expect reading.links.filter(line => not facts.bear_out(line)) == []
  })
}

// The lines that a reader could go on to from this one.
fn Reading.next_lines(self, line: Line) -> List<Line> {
  @links.filter(
    next => [line.input, line.behind].has(next.file)
      and if line.root is none {
        next.heading.starts_with("REBUILT")
      } else {
        next.root == line.root and next.heading.cut(',').0 == line.heading.cut(',').0
      }
  )
}

// An ordinary rebuild has no root, so its chain ends at a missing file or at two times.
fn Reading.has_whole_chain(self, line: Line) -> Bool {
  is_end = if line.root is some(root) {
    [line.file, line.behind else Machine(@files).follow(line.file)].has(root) or line.input == root
  } else {
    line.words is "has to be made" | "is older than X"
  }

  is_end or @next_lines(line).any(next => @has_whole_chain(next))
}

test "following the lines ends at the root that's blamed, and the report names it" (seed: u32) {
  for_reports(seed, reading => {
    expect reading.links.filter(line => not reading.has_whole_chain(line)) == []
    named = reading.roots.map(line => line.file)
    expect reading.links.all(line => if line.root is some(root) { named.has(root) } else { true })
  })
}
