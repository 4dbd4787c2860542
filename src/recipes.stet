// Judges whether a recipe does anything, in a list or in a database.

pub type Recipe =
  | unstated  // The rules give none, as in the lists that compilers write.
  | idle      // There is one, but it does nothing.
  | command   // It has a line that could write a file.

// What two lines of a recipe come to, or the recipes of two rules for one target.
pub table Recipe.plus(self, other: Recipe) -> Recipe {
  :command  | _         => :command
  _         | :command  => :command
  :unstated | :unstated => :unstated
  _         | _         => :idle
}

const padding = ascii_set(" \t\n@+-")

// Judges one line of a recipe, which has a newline wherever it's continued. That of `FORCE: ;` or
// `FORCE: ; @:` does nothing.
pub fn judge_line(line: [u8]) -> Recipe {
  var command = line[line.skip(0, padding)..].trim_end()

  // The shell ends a comment at the newline, even after a backslash.
  while command.starts_with("#") { command = command[command.find_or_end('\n')..].trim_start() }

  if command is [] | [':'] or command == "true".bytes { :idle } else { :command }
}

// Counts the backslashes that a line ends with. An odd number continues it, in a recipe or a rule.
pub fn final_backslashes(line: [u8]) -> Size {
  last_other = line.find_last_where(byte => byte != '\\') else return line.size
  line[last_other + 1..].size
}
