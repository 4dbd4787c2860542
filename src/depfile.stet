// Reads a dependency list: plain make rules, as a compiler writes them with -MD. Whatever would
// take make itself to understand is refused, since a misread list gives a confident wrong answer.
import system
import ./recipes { Recipe, final_backslashes }

pub data Rule {
  targets: List<Text>,
  inputs: List<Text> = [],
  order_only: List<Text> = [],
  recipe: Recipe = :unstated,
}

pub data Depfile { rules: List<Rule> = [], phony: List<Text> = [] }

pub table Problem | message: Str {
  not_a_rule      | "expected a rule, such as `output: input input`"
  stray_recipe    | "a recipe comes before any rule"
  variable        | "make's variables aren't supported"
  pattern         | "patterns, wildcards and ~ aren't supported"
  second_colon    | "double-colon and static pattern rules aren't supported"
  archive_member  | "archive members aren't supported"
  special_target  | "this special target changes when make rebuilds, and isn't supported"
  directive       | "make's directives aren't supported"
  suffix_rule     | "suffix rules and new suffixes aren't supported"
  library         | "-lNAME has make search for a library, and isn't supported"
  unclear_escape  | "make may not take this backslash as an escape"
  odd_space       | "a rule can't hold a carriage return, a form feed or a vertical tab"
  cut_short       | "the list ends with a backslash, as if it had been cut short"
  zero_byte       | "a file's name can't hold a zero byte"
}

pub data Error { line_number: Int, problem: Problem }

const harmless_targets: List<Text> = [
  ".DELETE_ON_ERROR", ".EXPORT_ALL_VARIABLES", ".IGNORE", ".NOTINTERMEDIATE", ".NOTPARALLEL",
  ".ONESHELL", ".POSIX", ".PRECIOUS", ".SILENT", ".SUFFIXES",
]

const unsupported_targets: List<Text> = [
  ".DEFAULT", ".INTERMEDIATE", ".LOW_RESOLUTION_TIME", ".SECONDARY", ".SECONDEXPANSION",
]

const directives: List<Text> = [
  "define", "else", "endef", "endif", "export", "ifdef", "ifeq", "ifndef", "ifneq", "include",
  "-include", "load", "-load", "override", "private", "sinclude", "undefine", "unexport", "vpath",
]

// A target that's one or two of these, such as .c.o, is a rule for every file with that ending.
const suffixes: List<Text> = [
  ".a", ".c", ".C", ".cc", ".ch", ".cpp", ".def", ".dvi", ".el", ".elc", ".f", ".F", ".h", ".info",
  ".l", ".ln", ".m", ".mod", ".o", ".out", ".p", ".r", ".s", ".S", ".sh", ".sym", ".tex", ".texi",
  ".texinfo", ".txinfo", ".w", ".web", ".y", ".yl", ".ym",
]

const blank = ascii_set(" \t")
const escapable = ascii_set(" #:")
const byte_order_mark = "\u{feff}"

pub fn parse(contents: [u8]) -> Depfile {
  var depfile = Depfile {}, rules = List<Rule>()
  for (line_number, line) in logical_lines(contents.strip_prefix(byte_order_mark) else contents) {
    add_line(edit rules, line) catch problem { fail Error { line_number, problem } }
  }

  for rule in take rules { depfile.add(rule) }

  depfile
}

fn Depfile.add(edit self, take rule: Rule) {
  if rule.targets.has(".PHONY") { @phony.extend(rule.inputs + rule.order_only) }
  rule.targets.retain(target => target != ".PHONY" and not harmless_targets.has(target))
  if not rule.targets.is_empty() { @rules.push(rule) }
}

// Joins each line that ends in a backslash to the next, and gives the number of the first. A
// newline takes the backslash's place.
fn logical_lines(contents: [u8]) -> List<(Int, List<u8>)> {
  var lines = List<(Int, List<u8>)>(), line_number = 0, is_continued = false
  for raw in contents.split('\n') {
    line_number += 1
    line = raw.strip_suffix("\r") else raw
    if not is_continued { lines.push((line_number, [])) }

    backslashes = final_backslashes(line)
    is_continued = backslashes % 2 == 1
    edit joined = lines[lines.size - 1].1
    joined.extend(line)
    if is_continued {
      joined.truncate(joined.size - backslashes.ceil_div(2))  // Each pair before it stands for one.
      joined.push('\n')
    }
  }

  if is_continued { fail Error { line_number, problem: :cut_short } }
  lines
}

fn add_line(edit rules: List<Rule>, joined: [u8]) {
  if joined.starts_with("\t") and not rules.is_empty() {
    edit rule = rules[rules.size - 1]
    rule.recipe = rule.recipe.plus(recipes.judge_line(joined))
    return
  }

  line = joined.map(byte => if byte == '\n' { u8(' ') } else { byte })
  trimmed = line.trim_start()
  if trimmed.is_empty() or trimmed.starts_with("#") { return }
  if line.starts_with("\t") { fail Problem.stray_recipe }
  first_word = trimmed[..trimmed.find_in(blank) else trimmed.size]
  if directives.any(directive => first_word == directive.bytes) { fail Problem.directive }
  rules.push(parse_rule(line, joined))
}

// `joined` is the same line with its newlines, which only a recipe tells from spaces.
fn parse_rule(line: [u8], joined: [u8]) -> Rule {
  var at: Size = 0
  var rule = Rule { targets: read_names(line, edit at) }
  if line[at..].starts_with("&:") { at += 1 }  // `a b &: c` makes both at once.
  if rule.targets.is_empty() or line.get(at) != ':' { fail Problem.not_a_rule }
  for target in rule.targets { check_target(target) }

  at += 1
  rule.inputs = read_names(line, edit at)
  if line.get(at) == '|' {
    at += 1
    rule.order_only = read_names(line, edit at)
  }

  match line.get(at) {
    some(':') => fail Problem.second_colon
    some('|' | '&') => fail Problem.not_a_rule
    some(';') => rule.recipe = recipes.judge_line(joined[at + 1..])
    else => {}
  }

  // With no new suffixes, each list's suffix rules can be told without reading the other lists.
  if rule.targets.has(".SUFFIXES")
      and not (rule.inputs + rule.order_only).all(suffix => suffixes.has(suffix)) {
    fail Problem.suffix_rule
  }

  rule
}

fn check_target(target: Str) {
  if target.has('%') { fail Problem.pattern }
  if unsupported_targets.has(target) { fail Problem.special_target }

  is_suffix_rule = target.starts_with(".")
    and suffixes.any(
      first => target.strip_prefix(first) is some(rest) and (rest.is_empty() or suffixes.has(rest))
    )
  if is_suffix_rule { fail Problem.suffix_rule }
}

// Reads names up to the next punctuation mark, or the end of the line.
fn read_names(line: [u8], edit at: Size) -> List<Text> {
  var names = List<Text>()
  loop {
    while line.get(at) is some(' ' | '\t') { at += 1 }
    word = read_word(line, edit at)
    if word.is_empty() { return names }
    names.push(file_name(word))
  }
}

fn read_word(line: [u8], edit at: Size) -> List<u8> {
  var word = List<u8>()
  while line.get(at) is some(byte) {
    match byte {
      ' ' | '\t' | '#' | ':' | '|' | ';' => break
      '&' if line.get(at + 1) == ':' => break
      '\\' => read_backslashes(line, edit at, edit word)
      '$' if line.get(at + 1) == '$' => {
        word.push('$')
        at += 2
      }
      '$' | '=' => fail Problem.variable
      '*' | '?' | '[' => fail Problem.pattern
      '\r' | 0x0b | 0x0c => fail Problem.odd_space
      0 => fail Problem.zero_byte
      else => {
        word.push(byte)
        at += 1
      }
    }
  }

  word
}

// Backslashes only escape one another when they come before a character that can be escaped.
fn read_backslashes(line: [u8], edit at: Size, edit word: List<u8>) {
  count = line.skip(at, "\\") - at
  at += count
  if is_unclear_escape(line[at..]) { fail Problem.unclear_escape }

  is_escape = line.get(at) is some(next) and escapable.has(next)
  word.grow_by(if is_escape { count / 2 } else { count }, '\\')
  if is_escape and count % 2 == 1 {
    word.push(line[at])
    at += 1
  }
}

// Make trims and splits a line before it looks for escapes. So a backslash has no one meaning if
// what follows it is a tab, a mark that splits the line, or a space that ends a name.
fn is_unclear_escape(rest: [u8]) -> Bool {
  rest is ['\t' | ';' | '|', ..]
    or rest.starts_with("&:")
    or rest is [' '] | [' ', ' ' | '\t' | '#' | ';' | '|' | ':' | '&', ..]
}

// Make takes ./a and a to be one name.
pub fn without_dot_slash(word: [u8]) -> [u8] {
  var start = 0
  while word[start..].starts_with("./") and word.skip(start + 1, "/") < word.size {
    start = word.skip(start + 1, "/")
  }

  word[start..]
}

fn file_name(word: [u8]) -> Text {
  name = without_dot_slash(word)
  if name.starts_with("~") { fail Problem.pattern }
  if name.starts_with("-l") { fail Problem.library }

  // In lib.a(a.o b.o), the ( is a word back.
  if name.ends_with(")") { fail Problem.archive_member }
  if name == ".WAIT".bytes { fail Problem.special_target }
  system.decode_file_name(name)
}
