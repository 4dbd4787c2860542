import ./printed { database, for_goal, intermediate, phony, rule, source }

fn rules_in(text: Str) -> List<Text> {
  parse(text).entries.map(entry => "{entry.name} <- {entry.inputs}")
}

test "reads what make says of each file" {
  text = for_goal("all", [
    phony("all: a.o | out"),
    source("a.c"),
    printed.Entry { ..intermediate("a.o: a.c"), also_makes: "a.d a.lst" }.unreached(),
  ])
  expect parse(text).entries == [
    Entry { name: "all", inputs: "a.o | out", seen: :missing, is_phony: true, is_updated: true },
    Entry {
      name: "a.c",
      inputs: "",
      seen: :found,
      is_target: false,
      is_searched: true,
      is_updated: true,
    },
    Entry {
      name: "a.o",
      inputs: "a.c",
      recipe: :command,
      also_makes: ["a.d", "a.lst"],
      is_intermediate: true,
    },
  ]
}

test "a name has no escapes" {
  name = each("#x.h", "d$x.h", "b[1].h", "k=v.h", "c:x.h", "x:", `a\`, "define", "%.h", "a;b")
  owner = printed.Entry { ..rule("{name}: a"), variables: ["{name}: X = 1"] }
  expect rules_in(for_goal("a", [source(name), rule("a: {name}"), owner]))
    == ["{name} <- ", "a <- {name}", "{name} <- a"]
}

test "a recipe does nothing if it would in a list, and is never a rule" {
  (lines, recipe): (Str, Recipe) = each(
    ("", :idle),
    (" @:\n\t# no\n\t-true", :idle),
    ("\\\n\t@:", :idle),
    ("@:\n\tcc", :command),
    ("@# no \\\n\tcc", :command),
    ("@# no \\\n\t# no \\\n\ttrue", :idle),
    ("cc \\\\", :command),
    ("cc \\\n", :command),
    ("cc \\\nb: c \\\n# Files", :command),
  )
  text = for_goal("a", [rule("a:", lines), rule("z:")])
  for prefixed in [text, text.replace("\n\t", "\n>").replace("\nz:", "\n.RECIPEPREFIX = >\nz:")] {
    expect parse(prefixed).entries.map(entry => (entry.name, entry.recipe))
      == [("a", recipe), ("z", :command)]
  }
}

// Lines that a value might hold to pass for part of the database.
const forgeries: List<Text> = [
  "",
  "# Files",
  "# Not a target:\nb:",
  "a: invented.h",
  "a: invented.h\n#  Implicit rule search has been done.\n#  File has been updated.",
  "b: c\n#  Implicit rule search has been done.\n# variable set hash-table stats:",
  "#  recipe to execute (built-in):\n\tcc",
  "# files hash-table stats:",
  "# No implicit rules.",
  "# Make data base, printed on Friday",
  ".DEFAULT_GOAL := b",
  "# makefile\nY = 1",
]

type Forgery = Int where 0 <= it < forgeries.size

test "no variable is a rule, even over several lines" (picks: List<Forgery>, is_simple: Bool) {
  value = picks.map(pick => "\n{forgeries[pick]}").join("")
  variable = if is_simple { "X := {value}" } else { "define X{value}\nendef" }
  owner = printed.Entry { ..rule("a: a.c"), variables: ["a: {variable}", "a: Y += b: c"] }
  text = database([variable, ".DEFAULT_GOAL := a"], [owner, source("a.c")])
  expect rules_in(text) == ["a <- a.c", "a.c <- "]
  expect parse(text).value(".DEFAULT_GOAL") == "a" and parse(text).count == 1
}

test "a line that belongs to no entry is refused" {
  expect parse(for_goal("a", [rule(each("a: b\nc", "a: b\nc: d", "a"))])) fails Unclear { .. }
}

test "plain references in a variable are expanded, and others refused" {
  text = database(
    [
      "A = $(B)/$\{C}$(NONE).o",
      "B := d$$x",
      "C = y\nz",
      "D = $(B:x=y)",
      "E = $(dir a)",
      "F = $(F)",
      "G = 1",
      "G = 2",
    ],
    [],
  )
  expect parse(text).value("A") == "d$x/y\nz.o"
  expect parse(text).value(each("D", "E", "F", "G")) fails Unclear { .. }
}
