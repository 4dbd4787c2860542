// Reads a dependency list: plain make rules, as a compiler writes them with -MD. Whatever would
// take make itself to understand is refused, since a misread list gives a confident wrong answer.
import system

pub data Rule {
  targets: List<Text>,
  inputs: List<Text> = [],
  order_only: List<Text> = [],
  has_recipe: Bool = false,
}

pub data Depfile { rules: List<Rule> = [], phony: List<Text> = [] }

pub table Problem | message: Str {
  not_a_rule      | "expected a rule, such as `output: input input`"
  stray_recipe    | "a recipe comes before any rule"
  variable        | "make's variables aren't supported"
  pattern         | "patterns, wildcards and ~ aren't supported"
  second_colon    | "double-colon and static pattern rules aren't supported"
  archive_member  | "archive members aren't supported"
  special_target  | "this special target changes when make rebuilds, and isn't supported"
  zero_byte       | "a file's name can't hold a zero byte"
}

pub data Error { line_number: Int, problem: Problem }

const harmless_targets: List<Text> = [
  ".DELETE_ON_ERROR", ".EXPORT_ALL_VARIABLES", ".IGNORE", ".NOTPARALLEL", ".ONESHELL", ".POSIX",
  ".PRECIOUS", ".SILENT", ".SUFFIXES",
]

const unsupported_targets: List<Text> = [
  ".DEFAULT", ".INTERMEDIATE", ".LOW_RESOLUTION_TIME", ".SECONDARY", ".SECONDEXPANSION",
]

const escapable = ascii_set(" \t#:")

pub fn parse(contents: [u8]) -> Depfile {
  var depfile = Depfile {}, rules = List<Rule>()
  for (line_number, line) in logical_lines(contents) {
    add_line(edit rules, line) catch problem { fail Error { line_number, problem } }
  }

  for rule in take rules { depfile.add(rule) }

  depfile
}

fn Depfile.add(edit self, take rule: Rule) {
  if rule.targets.has(".PHONY") { @phony.extend(rule.inputs) }
  rule.targets.retain(target => target != ".PHONY" and not harmless_targets.has(target))
  if not rule.targets.is_empty() { @rules.push(rule) }
}

// Joins each line that ends in a backslash to the next, and gives the number of the first.
fn logical_lines(contents: [u8]) -> List<(Int, List<u8>)> {
  var lines = List<(Int, List<u8>)>(), line_number = 0, is_continued = false
  for raw in contents.split('\n') {
    line_number += 1
    line = raw.strip_suffix("\r") else raw
    if not is_continued { lines.push((line_number, [])) }

    backslashes = line.size - 1 - (line.find_last_where(byte => byte != '\\') else -1)
    is_continued = backslashes % 2 == 1
    edit joined = lines[lines.size - 1].1
    joined.extend(line)
    if is_continued { joined[joined.size - 1] = ' ' }
  }

  lines
}

fn add_line(edit rules: List<Rule>, line: [u8]) {
  if line.starts_with("\t") and not rules.is_empty() {
    rules[rules.size - 1].has_recipe = true
    return
  }

  trimmed = line.trim_start()
  if trimmed.is_empty() or trimmed.starts_with("#") { return }
  if line.starts_with("\t") { fail Problem.stray_recipe }
  rules.push(parse_rule(trimmed))
}

fn parse_rule(line: [u8]) -> Rule {
  var at: Size = 0
  var rule = Rule { targets: read_names(line, edit at) }
  if rule.targets.last() == "&" { _ = rule.targets.pop() }  // `a b &: c` makes both at once.
  if rule.targets.is_empty() or line.get(at) != ':' { fail Problem.not_a_rule }
  if rule.targets.any(target => target.has('%')) { fail Problem.pattern }
  if rule.targets.any(target => unsupported_targets.has(target)) { fail Problem.special_target }

  at += 1
  rule.inputs = read_names(line, edit at)
  if line.get(at) == '|' {
    at += 1
    rule.order_only = read_names(line, edit at)
  }

  match line.get(at) {
    some(':') => fail Problem.second_colon
    some('|') => fail Problem.not_a_rule
    some(';') => rule.has_recipe = true
    else => {}
  }

  rule
}

// Reads names up to the next punctuation mark, or the end of the line.
fn read_names(line: [u8], edit at: Size) -> List<Text> {
  var names = List<Text>()
  loop {
    while line.get(at) is some(' ' | '\t') { at += 1 }
    word = read_word(line, edit at)
    if word.is_empty() { return names }
    names.push(file_name(word))
  }
}

fn read_word(line: [u8], edit at: Size) -> List<u8> {
  var word = List<u8>()
  while line.get(at) is some(byte) {
    match byte {
      ' ' | '\t' | '#' | ':' | '|' | ';' => break
      '\\' => read_backslashes(line, edit at, edit word)
      '$' if line.get(at + 1) == '$' => {
        word.push('$')
        at += 2
      }
      '$' | '=' => fail Problem.variable
      '*' | '?' => fail Problem.pattern
      0 => fail Problem.zero_byte
      else => {
        word.push(byte)
        at += 1
      }
    }
  }

  word
}

// Backslashes only escape one another when they come before a character that can be escaped.
fn read_backslashes(line: [u8], edit at: Size, edit word: List<u8>) {
  count = line.skip(at, "\\") - at
  at += count
  is_escape = line.get(at) is some(next) and escapable.has(next)
  word.grow_by(if is_escape { count / 2 } else { count }, '\\')
  if is_escape and count % 2 == 1 {
    word.push(line[at])
    at += 1
  }
}

// Make takes ./a and a to be one name.
fn file_name(word: [u8]) -> Text {
  if word.starts_with("~/") { fail Problem.pattern }
  if word.has('(') and word.ends_with(")") { fail Problem.archive_member }

  var start = 0
  while word[start..].starts_with("./") and word.skip(start + 1, "/") < word.size {
    start = word.skip(start + 1, "/")
  }

  system.decode_file_name(word[start..])
}
