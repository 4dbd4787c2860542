import ./printed { built_in, for_goal, intermediate, phony, rule, source }

// The rules of the needed files, in order.
fn rules_in(text: Str) -> List<Text> {
  files = needed(database.parse(text)).files
  files.map(need => {
    order_only = if need.order_only.is_empty() { "" } else { " |" }
    "{need.name}:{names(files, need.inputs)}{order_only}{names(files, need.order_only)}"
  })
}

fn names(files: [Need], ids: [Size]) -> Text { ids.map(id => " {files[id].name}").join("") }

test "the goals are those on make's command line, or else its default" {
  entries = [rule("a: c"), rule("b: | d c"), source("c"), source("d")]
  asked = printed.database([".DEFAULT_GOAL := a", printed.own_goals("b a")], entries)
  expect needed(database.parse(asked)).goals == ["b", "a"]
  expect rules_in(asked) == ["b: | d c", "d:", "c:", "a: c"]
  expect rules_in(for_goal(each("a", "./a"), entries)) == ["a: c", "c:"]
  expect rules_in(for_goal("", entries)) fails Problem.no_goal
}

test "a file that can't be surveyed is refused just if it's needed" {
  odd = [
    rule("clean::"),
    rule("clean:: c"),
    source("my board.h"),
    rule("lib.a(a.o):"),
    source("coarse"),
    rule(".LOW_RESOLUTION_TIME: coarse").unreached(),
    rule("old.o: deleted.c").unreached(),
    source("new.o").unreached(),
    phony("docs:").unreached(),
    rule("twice:"),
    rule("twice: c"),
    source("c"),
  ]
  expect rules_in(for_goal("a", odd + [rule("a: c")])) == ["a: c", "c:"]

  (name, problem): (Str, Problem) = each(
    ("clean", :double_colon("clean")),
    ("my board.h", :spaced("my board.h")),
    ("lib.a(a.o)", :archive_member("lib.a(a.o)")),
    ("coarse", :low_resolution("coarse")),
    ("old.o", :unreached("old.o")),
    ("new.o", :unreached("new.o")),
    ("docs", :unreached("docs")),
    ("unknown", :unreached("unknown")),
    ("twice", :repeated("twice")),
  )
  text = each(
    for_goal(name, odd),
    for_goal("a", odd + [rule("a: c {name}")]),
    for_goal("a", odd + [rule("a: | {name} c")]),
  )
  expect refusal(text) == problem
}

fn refusal(text: Str) -> Problem? {
  _ = rules_in(text) catch Problem(problem) { return problem }
  none
}

test "a name that only looks odd is plain" {
  name = each("x:", "(x)", "x()", "x)")
  expect rules_in(for_goal("a", [rule("a: {name}"), source(name)])) == ["a: {name}", "{name}:"]
}

test "a name with a space isn't taken for two files of those names" {
  parts = [rule("a: my board.h"), source("my"), source("board.h")]
  expect refusal(for_goal("a", parts + [source("my board.h")])) == :spaced("my board.h")

  // Had make needed it, it would have looked at it, unless it stopped.
  unused = for_goal("a", parts + [source("my board.h").unreached()])
  expect rules_in(unused) == ["a: my board.h", "my:", "board.h:"]
  expect refusal(unused.replace("= kpq", "= pq")) == :spaced("my board.h")
}

test "a file was reached if make chose its rule, though it never finished with it" {
  entries = [phony("all: a"), rule("a: b gone"), intermediate("b:"), source("gone")]
  stopped = entries.map(entry => printed.Entry { ..entry, is_updated: false })
  expect rules_in(for_goal("all", stopped)) == ["all: a", "a: b gone", "b:", "gone:"]
}

test "a makefile is needed if it has a command to remake it" {
  entries = [
    rule("b.mk: b.in"),
    printed.Entry { ..rule("Makefile: stamp"), recipe: none, seen: :found },
    rule("stamp:"),
    rule("idle.mk: b.in", ""),
    rule("a.mk:"),
    source("b.in"),
    source("my rules.mk"),
    rule("rules.mk:").unreached(),
    rule("a:"),
  ]
  variables: List<Text> = [
    "MAKEFILE_LIST := Makefile a.mk idle.mk b.mk my x.mk",
    ".DEFAULT_GOAL := a",
  ]
  expect rules_in(printed.database(variables, entries)) == ["a:", "a.mk:", "b.mk: b.in", "b.in:"]
  expect refusal(printed.database(variables, entries + [rule("my x.mk:")])) == :spaced("my x.mk")
  expect refusal(printed.database(variables, entries + [rule("x.mk::")])) == :double_colon("x.mk")
}

test "so is a missing makefile that make tried to remake" {
  tried = [
    printed.Entry { ..rule("a:"), also_makes: "a.lst a" },
    printed.Entry { ..rule("a.lst:"), also_makes: "a.lst a" },
    rule("gen.mk: gone"),
    rule("a.d:", ""),
    printed.Entry { rule: "Makefile: stamp", seen: :found },
    rule("stamp:"),
  ].map(entry => printed.Entry { ..entry, is_put_off: false })
  entries = tried + [source("gone"), rule("b:").unreached()]
  expect rules_in(for_goal("a", entries)) == ["a:", "gen.mk: gone", "gone:"]
}

test "a target has the inputs of the others that its recipe makes" {
  entries = [
    printed.Entry { ..rule("a: c"), also_makes: "b a" },
    printed.Entry { ..rule("b: a d | e"), also_makes: "b a" }.unreached(),
    source("c"),
    source("d"),
    source("e"),
  ]
  expect rules_in(for_goal("a", entries)) == ["a: c d | e", "c:", "d:", "e:"]
}

test "a pattern's other target has its rule, though make printed none" {
  entries = [
    printed.Entry { ..rule("p.h: p.y"), also_makes: "p.c" },
    printed.Entry { rule: "p.c:" },
    source("p.y"),
    phony("all: p.h p.c"),
  ]
  expect rules_in(for_goal("all", entries)) == ["all: p.h p.c", "p.h: p.y", "p.y:", "p.c: p.y"]
  expect needed(database.parse(for_goal("all", entries))).files[3].recipe == :command
}

test "a built-in recipe only counts if it has something to make its file from" {
  between = printed.Entry { ..built_in("a.o: a.c"), is_intermediate: true }
  (entries, is_source): (List<printed.Entry>, Bool) = each(
    ([built_in("a:")], true),
    ([built_in("a: a.o"), between, printed.Entry { ..between, rule: "a.c:" }], true),
    ([built_in("a: a.o"), between, printed.Entry { ..between, rule: "a.c: a.o" }], false),
    ([built_in("a: a.o"), between, source("a.c")], false),
    ([built_in("a: a.o"), built_in("a.o:")], false),
    ([built_in("a: | out"), rule("out:")], false),
    ([rule("a:")], false),
  )
  goal = needed(database.parse(for_goal("a", entries))).files[0]
  expect (goal == Need { name: "a", is_goal: true, ruling: :baseless }) == is_source
  expect (goal.recipe is :command) == not is_source
}

test "a recipe from --eval isn't one of make's own" {
  text = for_goal("a", [rule("a:")]).replace("(from 'Makefile', line 2)", "(built-in)")
  expect needed(database.parse(text)).files[0].recipe == :command
}

test "another target's inputs are shared, whichever of its two names make gives it" {
  (listed, printed_as): (Str, Str) = each(("p.c", "src/p.c"), ("src/p.c", "p.c"))
  entries = [
    printed.Entry { ..rule("p.h: p.y"), also_makes: listed },
    rule("{printed_as}: p.y e"),
    source("p.y"),
    source("e"),
  ]
  text = printed.database([".DEFAULT_GOAL := p.h"], entries, "vpath %.c src")
  expect rules_in(text) == ["p.h: p.y e", "p.y:", "e:"]
  expect refusal(text.replace("vpath %.c", "vpath %.h")) == :unreached(listed)
}
