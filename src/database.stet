// Reads the variables and the files in make's database. Names are printed there without escapes.
import ./printout { end_of_files, is_origin }
import ./recipes { Recipe, final_backslashes }
import ./vpath { SearchPaths }

// What make saw when it looked for a file. Its times are never used.
pub type Seen = unchecked | missing | found

// All that the database says of one file.
pub data Entry {
  name: Str,    // A `::` rule leaves a colon at the end of this.
  inputs: Str,  // as printed, with a | before the order-only ones
  recipe: Recipe = :unstated,
  also_makes: List<Str> = [],  // the other targets of its recipe
  seen: Seen = :unchecked,
  is_target: Bool = true,
  is_asked_for: Bool = false,  // It's a goal on make's command line.
  is_phony: Bool = false,
  is_intermediate: Bool = false,
  is_searched: Bool = false,  // Make has looked for an implicit rule.
  is_built_in: Bool = false,  // It found one of its own.
  is_updated: Bool = false,   // Make has finished with it, even if it failed.
  is_put_off: Bool = false,   // Only -q kept make from updating it, or something that it needs.
}

pub data Variable {
  name: Str,
  value: Text,  // That of a `define` isn't kept.
  origin: Str,  // make's line on where it was last set
}

pub data Database {
  count: Int,  // of the databases in the text, of which this is the last
  variables: List<Variable>,
  entries: List<Entry>,
  search_paths: SearchPaths,
}

pub data Unclear { what: Text }

const variable_stats = "# variable set hash-table stats:"
const search_note = "#  Implicit rule search has "

const sections_before_files: List<Text> = [
  "# Pattern-specific Variable Values",
  "# Directories",
  "# Implicit Rules",
]

pub fn parse(text: Str) -> Database {
  last = printout.last_database(text)
  lines = last.lines
  end = lines.find_last_where(line => line == end_of_files) else panic("a whole database has one")
  start = files_heading(lines[..end]) else fail Unclear { what: "where its files begin" }
  Database {
    count: last.count,
    variables: read_variables(lines[..start]),
    entries: read_entries(lines[start + 1..end]),
    search_paths: SearchPaths(lines[end..]),
  }
}

// A variable or a pattern's recipe may have the same words, so this goes by what leads up to them.
fn files_heading(lines: [Str]) -> Size? {
  var sections = 0, follows_rules = false
  for at, line in lines {
    if sections_before_files.get(sections) is some(heading) {
      if line == heading { sections += 1 }
    } else if line == "# Files" and follows_rules {
      return at
    } else if line != "" {
      follows_rules = line.starts_with("# ") and line.contains(" implicit rules")
    }
  }

  none
}

// Nothing marks the end of a simple variable's value but the start of what follows it.
fn read_variables(lines: [Str]) -> List<Variable> {
  var variables = List<Variable>(), is_in_value = false
  for at in 1..lines.size {
    line = lines[at]
    if is_origin(line) or line == variable_stats {
      is_in_value = false
    } else if is_origin(lines[at - 1]) and assignment(line) is some((name, value)) {
      variables.push(Variable { name, value, origin: lines[at - 1] })
      is_in_value = true
    } else if is_origin(lines[at - 1]) and line.strip_prefix("define ") is some(name) {
      variables.push(Variable { name, value: "", origin: lines[at - 1] })
    } else if is_in_value {
      variables[variables.size - 1].value.add("\n{line}")
    }
  }

  variables
}

fn assignment(line: Str) -> (Str, Str)? {
  (name, some(rest)) = line.cut(' ') else return none
  value = try (rest.strip_prefix(":=") else rest.strip_prefix("="))
  (name, value.trim_prefix(" "))
}

// Whether MAKECMDGOALS is as make left it. Make only sets it if it's given goals.
pub fn Database.has_own_goals(self) -> Bool {
  given = @variables.filter(variable => variable.name == "MAKECMDGOALS")
  if given.is_empty() { return not @entries.any(entry => entry.is_asked_for) }
  given.all(variable => variable.origin == "# default")
}

// Whether CURDIR, if it's there, is as make left it. Make says that it's from a makefile, but gives
// no line. Nor does it for one that's set by --eval.
pub fn Database.has_own_folder(self) -> Bool {
  @variables.all(variable => variable.name != "CURDIR" or variable.origin == "# makefile")
    and not @printed_value("-*-eval-flags-*-").contains("CURDIR")
}

// A variable's value as it's printed, which is empty if it isn't set.
pub fn Database.printed_value(self, name: Str) -> Text {
  match @variables.filter(variable => variable.name == name) {
    [] => ""
    [only] => only.value
    else => fail Unclear { what: "{name}, which it gives twice" }
  }
}

// A variable's value as make uses it. `within` has the variables whose values led to this one.
pub fn Database.value(self, name: Str, within: [Text] = []) -> Text {
  if within.has(name) { fail Unclear { what: "{name}, which refers to itself" } }

  printed = @printed_value(name)
  var value = "", rest = printed[..]
  while rest.cut('$') is (before, some(after)) {
    value.add(before)
    if after.strip_prefix("$") is some(further) {
      value.add("$")
      rest = further
    } else {
      (inner, further) = plain_reference(after) else fail Unclear { what: "{name} = {printed}" }
      value.add(@value(inner, within + [name]))
      rest = further
    }
  }

  value + rest
}

const computing = ascii_set(" \t$:")

// Reads the (NAME) after a dollar sign, and returns the name and what follows it.
fn plain_reference(text: Str) -> (Str, Str)? {
  (name, rest) = match text.get(0) {
    some('(') => text[1..].cut(')')
    some('{') => text[1..].cut('}')
    else => return none
  }

  if name.find_in(computing) is not none { return none }
  (name, try rest)
}

// Each entry follows an empty line. One stray line refuses them all, since it may belong to any.
fn read_entries(lines: [Str]) -> List<Entry> {
  var entries = List<Entry>(), at: Size = 0
  while lines.get(at) is some(line) {
    if line == "" or line.starts_with(".RECIPEPREFIX =") {
      at += 1
      continue
    }

    at += rule_line(lines[at..]) else fail stray(line)
    var entry = split_rule(lines[at]) else fail stray(lines[at])
    entry.is_target = at == 0 or lines[at - 1] != "# Not a target:"
    notes = notes_at(lines[at + 1..])
    for note in notes { entry.add_note(note) }

    at += 1 + notes.size
    if lines.get(at) is some(heading) and begins_recipe(heading) {
      // Make also calls a recipe from --eval built in, but doesn't have to search for that.
      entry.is_built_in = entry.is_searched and heading.ends_with("(built-in):")
      at += 1
      entry.recipe = read_recipe(lines, edit at)
    }

    if lines.get(at) is some(next) and next != "" { fail stray(next) }
    entries.push(entry)
  }

  entries
}

fn stray(line: Str) -> Unclear { Unclear { what: "the line \"{line}\"" } }

// Finds the rule in an entry, which is the line before make's notes. The target's own variables
// come first, and a simple one may go on for any number of lines. But each begins with the target's
// name, and the notes then end with their statistics.
fn rule_line(lines: [Str]) -> Size? {
  if not is_origin(lines[0]) {
    at = if lines[0] == "# Not a target:" { 1 } else { 0 }
    return if at < lines.size and is_whole(notes_at(lines[at + 1..])) { at } else { none }
  }

  owner = (try lines.get(1)).cut_text(": ").0
  for at in 2..lines.size {
    name = split_rule(lines[at])?.name else continue
    if name != owner and name.strip_suffix(":") != owner { continue }

    notes = notes_at(lines[at + 1..])
    if is_whole(notes) and notes.has(variable_stats) { return at }
  }

  none
}

fn split_rule(line: Str) -> Entry? {
  if line.cut_text(": ") is (name, some(inputs)) { return Entry { name, inputs } }
  Entry { name: try line.strip_suffix(":"), inputs: "" }
}

// The comments that follow a rule, as far as its recipe.
fn notes_at(lines: [Str]) -> [Str] {
  if lines.first() is some(first) and not first.starts_with("#  ") { return lines[..0] }
  lines[
    ..lines.find_where(line => not line.starts_with("#") or begins_recipe(line)) else lines.size
  ]
}

fn is_whole(notes: [Str]) -> Bool { notes.any(note => note.starts_with(search_note)) }

fn begins_recipe(line: Str) -> Bool { line.starts_with("#  recipe to execute") }

fn Entry.add_note(edit self, line: Str) {
  from line

  note = line.strip_prefix("#  ") else return
  match note {
    "Phony target (prerequisite of .PHONY)." => @is_phony = true
    "Command line target." => @is_asked_for = true
    "Implicit rule search has been done." => @is_searched = true
    "File is an intermediate prerequisite." => @is_intermediate = true
    "File has been updated." => @is_updated = true
    "Needs to be updated (-q is set)." => @is_put_off = true
    "File does not exist." => @seen = :missing
    else => {
      if note.starts_with("Last modified ") or note == "File is very old." { @seen = :found }
      if note.strip_prefix("Also makes: ") is some(names) { @also_makes = names.split(' ').list() }
    }
  }
}

// Reads a whole recipe. Each line begins with a tab, or whatever .RECIPEPREFIX is, but one that
// continues another needn't.
fn read_recipe(lines: [Str], edit at: Size) -> Recipe {
  var recipe: Recipe = :idle
  while lines.get(at) is some(first) and first != "" {
    var command = copy first.bytes[1..]
    at += 1
    while final_backslashes(command) % 2 == 1 and lines.get(at) is some(next) {
      command[command.size - 1] = '\n'
      command.extend(next.bytes.strip_prefix(first.bytes[..1]) else next.bytes)
      at += 1
    }

    recipe = recipe.plus(recipes.judge_line(command))
  }

  recipe
}
