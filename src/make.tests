// These tests run the real main on a simulated machine, with databases that make printed there.
import server/scenarios { run_command }
import ./command { expect_refusal, expect_report, refusal, with_files }
import ./printed { Entry, built_in, database, for_goal, intermediate, phony, rule, source }

const by_make = "-C . --make"

test "just what the goal needs is surveyed" with scenarios {
  banner = "define BANNER\n# Files\n\nbuild/main.o: invented.h\nendef"
  text = database(
    [banner, "MAKEFILE_LIST := Makefile", ".DEFAULT_GOAL := all"],
    [
      Entry { rule: "build/old.o: src/deleted.c" }.unreached(),
      source("Makefile"),
      rule("flash: build/fw.bin").unreached(),
      rule("clean::").unreached(),
      source("src/main.c"),
      rule("build/version.h: VERSION | build"),
      phony("all: build/fw.bin"),
      rule("build:"),
      source("VERSION"),
      Entry {
        ..rule("build/main.o: src/main.c Makefile build/version.h | build"),
        variables: ["build/main.o: CFLAGS += -O2"],
      },
      source("src/deleted.c").unreached(),
      rule("build/fw.elf: build/main.o"),
      rule("build/fw.bin: build/fw.elf"),
    ],
  )
  expect_report(by_make, text, ["Makefile", "src/main.c", "VERSION"], exit_code: 0, report: """
    Surveyed 8 files (5 outputs) at 2100-01-01T00:00:00Z.
    For make's goals: all
    No trouble found.

    REBUILT ONCE, AS USUAL (5)
        build (missing) has to be made
        build/version.h (missing) has to be made
        build/main.o (missing) has to be made
        build/fw.elf (missing) has to be made
        build/fw.bin (missing) has to be made
    """)
}

test "names are plain, and are those that make found" with scenarios {
  names: List<Text> = ["src/app.c", "h#x.h", "d$x.h", "c:x.h", "k=v.h", "b[1].h"]
  entries = [rule("app: app.o app.o"), rule("app.o: {names.join(" ")}")]
  text = for_goal("app", entries + names.map(name => source(name)))
  expect_report(by_make, text, names, exit_code: 0, report: """
    Surveyed 8 files (2 outputs) at 2100-01-01T00:00:00Z.
    For make's goals: app
    No trouble found.

    REBUILT ONCE, AS USUAL (2)
        app.o (missing) has to be made
        app (missing) has to be made
    """)
}

test "a target without a recipe never appears, or else is no output" with scenarios {
  text = for_goal("a.o", [
    rule("a.o: a.c headers"),
    Entry { rule: "headers: b.h" },
    Entry { rule: "a.c: a.h", seen: :found },
    source("a.h"),
    source("b.h"),
  ])
  expect_report(by_make, text, ["a.c", "a.h", "b.h"], exit_code: 1, report: """
    Surveyed 5 files (2 outputs) at 2100-01-01T00:00:00Z.
    For make's goals: a.o

    ROOTS OF THE TROUBLE (1)
      Missing inputs whose rules are empty. Restore each, or remove the list that names it.
        headers (missing); never expires by itself

    REBUILT BY EVERY BUILD (1)
      Because of headers; never expires by itself
        a.o (missing) depends on headers (missing), which never appears
    """)
}

test "an order-only phony target doesn't make such a target appear" with scenarios {
  text = for_goal("main.o", [
    Entry { ..phony("dirs:"), recipe: "mkdir -p out" },
    Entry { rule: "headers: config.h | dirs" },
    source("main.c"),
    rule("main.o: main.c headers"),
    source("config.h"),
  ])
  expect_report(by_make, text, ["main.c", "config.h"], exit_code: 1, report: """
    Surveyed 4 files (2 outputs) at 2100-01-01T00:00:00Z.
    For make's goals: main.o

    ROOTS OF THE TROUBLE (1)
      Missing inputs whose rules are empty. Restore each, or remove the list that names it.
        headers (missing); never expires by itself

    REBUILT BY EVERY BUILD (1)
      Because of headers; never expires by itself
        main.o (missing) depends on headers (missing), which never appears
    """)
}

test "a file that's dated ahead is to be touched if no rule of its own makes it" with scenarios {
  header =
    each(Entry { rule: "a.h: b.h", seen: :found }, Entry { ..source("a.h"), recipe: "by .DEFAULT" })
  text = for_goal("a.o", [rule("a.o: a.h"), header, source("b.h")])
  with_files(["a.h", "b.h"], () => {
    report = run_command("--now 1970-01-01T00:00:00Z -C . --make -", input: text).stdout
    expect report.contains("(1)\n  Inputs dated in the future. Touch each.\n    a.h (")
    expect not report.contains("Remove") and not report.contains("b.h")
  })
}

// Make matches logo.bin with its own `%: %.o`, and then drops logo.bin.o as a circle.
fn with_logo() -> Text {
  for_goal("fw", [rule("fw: logo.bin.o"), rule("logo.bin.o: logo.bin"), built_in("logo.bin:")])
}

// The roots of a survey that takes all of `files` to be dated ahead.
fn roots_when_ahead(arguments: Str, input: Str, files: [Text]) -> List<Text> {
  var lines = List<Text>()
  with_files(files, () => {
    report = run_command("--now 1970-01-01T00:00:00Z -C . --roots {arguments} -", input: input)
    roots = report.stdout.lines().filter(line => line.starts_with("  "))
    lines = roots.map(line => "{line.trim().cut_text(" (").0}")
  })

  lines
}

test "a file with no inputs and only a built-in recipe is an input to touch" with scenarios {
  expect roots_when_ahead("--make", with_logo(), ["logo.bin"])
    == ["Inputs dated in the future. Touch each.", "logo.bin"]
}

test "nothing can make such a file if it's missing" with scenarios {
  expect_report(by_make, with_logo(), [], exit_code: 1, report: """
    Surveyed 3 files (2 outputs) at 2100-01-01T00:00:00Z.
    For make's goals: fw

    ROOTS OF THE TROUBLE (1)
      Missing inputs that no rule makes. Restore each, or remove the list that names it.
        logo.bin (missing); never expires by itself

    CAN'T BE BUILT (2)
      Because of logo.bin; never expires by itself
        logo.bin.o (missing) needs logo.bin (missing), which can't be made
        fw (missing) needs logo.bin.o (missing), which can't be made
    """)
}

test "a future output with no inputs is to be touched, in a database or a list" with scenarios {
  (arguments, input): (Str, Text) = each(
    ("--make", for_goal("a.o", [rule("a.o: src/a.c | src"), rule("src:"), source("src/a.c")])),
    ("", "a.o: src/a.c | src\nsrc: ; mkdir -p $@\n"),
  )
  expect roots_when_ahead(arguments, input, ["src/a.c"]) == [
    "Inputs dated in the future. Touch each.",
    "src/a.c",
    "Outputs dated in the future that have no inputs. Touch each.",
    "src",
  ]
}

test "a goal without a recipe is no trouble" with scenarios {
  text = for_goal("all", [Entry { rule: "all: fw.bin" }, rule("fw.bin:")])
  expect_report(by_make, text, ["fw.bin"], exit_code: 0, report: """
    Surveyed 2 files (2 outputs) at 2100-01-01T00:00:00Z.
    For make's goals: all
    No trouble found.
    """)
}

test "an intermediate file is passed over unless a missing file needs it" with scenarios {
  text = for_goal("fw.img", [
    Entry { rule: ".INTERMEDIATE: boot.s app.o" }.unreached(),
    rule("boot.bin: boot.s"),
    source("gen.sh"),
    source("app.c"),
    Entry { ..intermediate("boot.s: | gen.sh"), is_updated: false },
    intermediate("app.o: app.c"),
    rule("fw.img: boot.bin app.o"),
  ])
  expect_report(by_make, text, ["boot.bin", "gen.sh", "app.c"], exit_code: 0, report: """
    Surveyed 5 files (3 outputs) at 2100-01-01T00:00:00Z.
    For make's goals: fw.img
    No trouble found.

    REBUILT ONCE, AS USUAL (2)
        app.o (missing) has to be made
        fw.img (missing) has to be made
    """)
}

test "the report names the goals, and says that there were other databases" with scenarios {
  inner = for_goal("uart.o", [rule("uart.o: uart.c"), source("uart.c")])
  outer = database(
    [".DEFAULT_GOAL := b.o", printed.own_goals("drivers a.o")],
    [
      rule("b.o: b.c").unreached(),
      rule("a.o: a.c gone.h"),
      source("a.c"),
      Entry { ..source("gone.h"), seen: :missing },
      source("b.c").unreached(),
      Entry { ..phony("drivers:"), recipe: "$(MAKE) -C drv" },
    ],
  )
  text = "make -C drv\n{inner}{outer}"
  expect_report("--roots {by_make}", text, ["a.c"], exit_code: 1, report: """
    Surveyed 3 files (1 output) at 2100-01-01T00:00:00Z.
    For make's goals: drivers a.o
    Only the last of 2 databases was read.

    ROOTS OF THE TROUBLE (1)
      Missing inputs that no rule makes. Restore each, or remove the list that names it.
        gone.h (missing); never expires by itself
    """)
}

const vpath = "# General ('VPATH' variable) search path:\n# nowhere:old"

test "a goal that make found through VPATH keeps its own name in the heading" with scenarios {
  text = database([".DEFAULT_GOAL := app"], [Entry { ..rule("old/app:"), seen: :found }], vpath)
  expect_report(by_make, text, ["old/app"], exit_code: 0, report: """
    Surveyed 1 file (1 output) at 2100-01-01T00:00:00Z.
    For make's goals: app
    No trouble found.
    """)
}

test "a file that make found but didn't rename is found again, unless it's remade" with scenarios {
  found = [rule("app: gen.h a.c lib.a"), Entry { rule: "a.c: gen.h" }, rule("lib.a: | gen.h")]
  entries = found.map(entry => Entry { ..entry, seen: :found })
  text = database([".DEFAULT_GOAL := app"], entries + [rule("gen.h:")], vpath)
  files: List<Text> = ["old/a.c", "old/lib.a", "old/app", "old/gen.h"]
  expect_report(by_make, text, files, exit_code: 0, report: """
    Surveyed 4 files (3 outputs) at 2100-01-01T00:00:00Z.
    For make's goals: app
    No trouble found.

    REBUILT ONCE, AS USUAL (2)
        gen.h (missing) has to be made
        app (missing) has to be made
    """)
}

test "a found file that's forced counts as missing, and one that's left alone doesn't"
    with scenarios {
  entries = [
    Entry { ..rule("old/uart.o:"), seen: :found, is_put_off: false },
    phony("FORCE:"),
    rule("fw: version.o old/uart.o"),
    Entry { ..rule("version.o: FORCE"), seen: :found },
  ]
  text = database([".DEFAULT_GOAL := fw"], entries, vpath)
  expect_report(by_make, text, ["old/version.o", "old/uart.o"], exit_code: 1, report: """
    Surveyed 3 files (3 outputs) at 2100-01-01T00:00:00Z.
    For make's goals: fw

    ROOTS OF THE TROUBLE (1)
      Phony targets that real outputs depend on. If that isn't meant, make each order-only.
        FORCE (phony); never expires by itself

    REBUILT BY EVERY BUILD (2)
      Because of FORCE; never expires by itself
        version.o (missing) depends on FORCE (phony), which never appears
        fw (missing) depends on version.o, which keeps being rebuilt
    """)
}

test "both targets of one recipe are surveyed where make found them" with scenarios {
  // A pattern names only its other target, and leaves an empty entry under the first's old name.
  (with_c, with_h, left): (Str, Str, List<Entry>) = each(
    ("parse.h", "parse.c", [Entry { rule: "parse.c:" }.unreached()]),
    ("parse.h parse.c", "parse.h parse.c", []),
  )
  entries = [
    rule("fw: old/parse.c old/parse.h"),
    Entry { ..rule("old/parse.c: | old/parse.y"), also_makes: with_c, seen: :found },
    source("old/parse.y"),
    Entry { ..rule("old/parse.h: | old/parse.y"), also_makes: with_h, seen: :found },
  ]
  text = database([".DEFAULT_GOAL := fw"], left + entries, vpath)
  expect_report(
    by_make,
    text,
    ["old/parse.y", "old/parse.c", "old/parse.h"],
    exit_code: 0,
    report: """
      Surveyed 4 files (3 outputs) at 2100-01-01T00:00:00Z.
      For make's goals: fw
      No trouble found.

      REBUILT ONCE, AS USUAL (1)
          fw (missing) has to be made
      """,
  )
}

test "a future output isn't remade for a target that a remade input will write" with scenarios {
  found = [rule("a.o: parse.h"), rule("parse.c: FORCE")]
  entries = found.map(entry => Entry { ..entry, seen: :found })
  others = [Entry { rule: "parse.h: parse.c" }, phony("FORCE:")]
  text = database([".DEFAULT_GOAL := a.o"], entries + others, vpath)
  expect roots_when_ahead("--make", text, ["old/a.o", "old/parse.c"]).has("old/a.o")
}

test "names start from CURDIR, unless -C is given" with scenarios {
  with_files(["f$w/a.c"], () => {
    entries = [rule("a.o: a.c"), source("a.c")]
    text = database([printed.own_folder("f$$w"), ".DEFAULT_GOAL := a.o"], entries)
    expect run_command("--now 2100-01-01T00:00:00Z -C . --make -", input: text).exit_code == 1
    expect run_command("--now 2100-01-01T00:00:00Z --make -", input: text).exit_code == 0
    expect run_command("--make -", input: database([".DEFAULT_GOAL := a.o"], entries)).stderr
      == "skew: the database has no CURDIR, so give -C\n"
  })
}

fn with_release(variables: [Text]) -> Text {
  database(variables + [".DEFAULT_GOAL := release"], [
    source("key.pem"),
    rule("fw.sig: key.pem"),
    phony("all: fw.elf"),
    source("main.c"),
    rule("fw.elf: main.c"),
    phony("release: all fw.sig"),
  ])
}

test "a database is refused if make didn't set MAKECMDGOALS itself" with scenarios {
  message = "MAKECMDGOALS wasn't left as make set it, so the database doesn't show make's goals"
  expect_refusal(by_make, with_release(["MAKECMDGOALS = all"]), [], message)
}

test "so is one where it didn't set CURDIR, unless -C is given" with scenarios {
  text = with_release(["CURDIR := .", printed.own_goals("release")])
  reason = "CURDIR wasn't left as make set it, so the database doesn't show where make ran"
  expect_refusal("--make", text, [], "{reason}. Giving skew -C DIR would do")

  expect_report(by_make, text, ["main.c", "key.pem"], exit_code: 0, report: """
    Surveyed 4 files (2 outputs) at 2100-01-01T00:00:00Z.
    For make's goals: release
    No trouble found.

    REBUILT ONCE, AS USUAL (2)
        fw.elf (missing) has to be made
        fw.sig (missing) has to be made
    """)
}

test "a database that can't be surveyed whole exits with 2, and says why" with scenarios {
  built = [rule("fw.elf: main.o uart.o"), rule("main.o: main.c"), source("main.c")]
  whole = for_goal("fw.elf", built + [rule("uart.o:")])
  (text, message): (Text, Text) = each(
    (
      for_goal("fw.elf", built + [source("uart.o").unreached()]),
      "make stopped before it reached uart.o. Run it with -k, as in `LC_ALL=C make -pqk`",
    ),
    (whole.cut_text("\n# files hash").0, "the last database is cut short, or isn't in English"),
    (
      for_goal("a.o", [rule("a.o: a.c my board.h"), source("a.c"), source("my board.h")]),
      "\"my board.h\" has a space in its name, which isn't supported",
    ),
    ("a.o: a.c\n", "there's no make database in English here. Print one with `LC_ALL=C make -pqk`"),
    (for_goal("", built), "the database has no goal"),
    (for_goal("$(dir a)", built), "the database is unclear about .DEFAULT_GOAL = $(dir a)"),
  )
  expect_refusal(by_make, text, [], message)
}

test "--make is given once, and with no LIST" with scenarios {
  (arguments, message): (Str, Str) = each(
    ("--make - --make -", "--make can't be given more than once"),
    ("--make=x.db --make -", "--make can't be given more than once"),
    ("--make - a.d", "--make can't be given with a LIST"),
    ("--make x.db", "x.db: no such file or folder"),
  )
  with_files([], () => {
    expect run_command("-C . {arguments}", input: for_goal("a", [rule("a:")])) == refusal(message)
  })
}
