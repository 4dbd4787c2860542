import ./printed { database, for_goal, rule }

fn has_goal(text: Str, goal: Str, count: Int) -> Bool {
  found = last_database(text)
  found.count == count
    and found.lines.filter(line => line.starts_with(".DEFAULT_GOAL")) == [".DEFAULT_GOAL := {goal}"]
}

test "only the last database is read, and not the text around it" {
  (first, second) = (for_goal("a", [rule("a:")]), for_goal("b", [rule("b:")]))
  around = each("", "make -C drv\n.DEFAULT_GOAL := c\n", "# makefile\ndefine X\n")
  expect has_goal("{around}{second}{around}", "b", 1)
  expect has_goal("{around}{first}{around}{first}{second}{around}", "b", 3)
}

test "a text with no database in English is refused" {
  text = each("", "a.o: a.c\n", "# GNU Make 4.3\n\n# „Make“-Datenbank; erstellt am: Fri\n")
  expect last_database(text) fails Problem.no_database
}

test "the last database is refused wherever it's cut short, but an earlier one isn't" {
  whole = database([".DEFAULT_GOAL := a", "define X\nb\nendef"], [rule("a:")])
  end = (whole.find_bytes(footer) else panic("it has one")) + footer.size
  for size in banner_start.size..end {
    expect last_database(whole + whole[..size]) fails Problem.cut_short
    count = if whole[..size].contains(header) { 2 } else { 1 }
    expect has_goal("{whole[..size]}\n{whole}", "a", count)
  }
}

test "the body of a define is left out, whatever it holds" {
  owner = each("", "a: ", "k=v: ", "# ")
  body = each(
    "\n# Files\n",
    "define Y\nendef\n# makefile\n.DEFAULT_GOAL := b\n\tendef",
    for_goal("b", []),
  )
  plain = database(["{owner}define X", ".DEFAULT_GOAL := a"], [])
  long = database(["{owner}define X\n{body}\nendef", ".DEFAULT_GOAL := a"], [])
  expect last_database(long) == last_database(plain)
}

test "a variable that only mentions a define hides nothing" {
  value = each("X = define Y", "X := define Y\nendef", "define X\ndefine Y\nendef")
  expect has_goal(database([value, ".DEFAULT_GOAL := a", "define Z\n\nendef"], []), "a", 1)
}

test "a database, or a line of one, in a simple variable isn't counted" {
  value = each(for_goal("b", []), "{footer}Friday\n\n{header}Friday\n")
  expect has_goal(database([".DEFAULT_GOAL := a", "X := \n{value}"], []), "a", 1)
}
