// Finds the last database in what `make -p` printed. Make prints its variables' values as they are,
// so a line that looks like the start or the end of a database may only be part of one of those.

pub data Printout {
  lines: List<Str>,  // those of the last database, without the bodies of its `define`s
  count: Int,        // how many databases there were
}

pub table Problem | message: Str {
  no_database     | "there's no make database in English here. Print one with `LC_ALL=C make -pqk`"
  cut_short       | "the last database is cut short, or isn't in English"
}

pub const end_of_files = "# files hash-table stats:"

const banner_start = "# GNU Make "  // This is the same in every language.
const banner_end = "# There is NO WARRANTY"
const header = "# Make data base, printed on "
const footer = "# Finished Make data base on "

const origins: List<Text> = [
  "# automatic",
  "# command line",
  "# default",
  "# environment",
  "# environment under -e",
  "# makefile",
  "# 'override' directive",
]

// A database whose end hasn't been seen.
data Begun { number: Int, lines: List<Str> = [], has_all_files: Bool = false }

pub fn last_database(text: Str) -> Printout {
  lines = text.split('\n').list()

  // One that begins inside another is part of a variable if the outer one ends. If that never does,
  // it was cut short.
  var begun = List<Begun>(), last: List<Str>? = none, count = 0, at: Size = 0
  while lines.get(at) is some(line) {
    if line.starts_with(banner_start) { last = none }
    if line.starts_with(header) and (begun.is_empty() or follows_banner(lines, at)) {
      count += 1
      last = none
      begun.push(Begun { number: count })
    }

    at += 1
    if begun.is_empty() { continue }

    edit current = begun[begun.size - 1]
    current.lines.push(line)
    if line == end_of_files { current.has_all_files = true }
    if at >= 2 and is_origin(lines[at - 2]) and begins_define(line) {
      at += define_size(lines[at..]) else 0
    } else if line.starts_with(footer) and current.has_all_files and begun.pop() is some(ended) {
      count = ended.number
      last = ended.lines
    }
  }

  if count == 0 { fail Problem.no_database }
  Printout { lines: last else fail Problem.cut_short, count }
}

fn follows_banner(lines: [Str], at: Size) -> Bool {
  at >= 2 and lines[at - 2].starts_with(banner_end)
}

// Whether this is the line that make prints above each variable, to say where it came from.
pub fn is_origin(line: Str) -> Bool {
  if not line.starts_with("# ") or line.starts_with("#  ") { return false }

  origin = line.cut_text(" (from '").0.trim_suffix(" private")
  origins.any(each => each == origin)
}

// The name of a target, or a #, may come before the word.
fn begins_define(line: Str) -> Bool {
  line.contains("define ") and not line.words().any(word => word is "=" | ":=" | "+=")
}

// Counts the lines up to and including the `endef`. As in a makefile, one `define` may hold others.
// A value from the environment needn't pair them, and is then left to be read like any other.
fn define_size(body: [Str]) -> Size? {
  var depth = 1
  for at, line in body {
    if line.starts_with("\t") { continue }

    word = line.words().first() else continue
    if word == "define" { depth += 1 }
    if word == "endef" { depth -= 1 }
    if depth == 0 { return at + 1 }
  }

  none
}
