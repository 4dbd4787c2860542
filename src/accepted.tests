// These tests run the real main with --accept, on a simulated machine.
import server/scenarios
import ./command { expect_refusal, expect_report }
import ./printed { Entry, for_goal, phony, rule, source }

test "an accepted target is no trouble, and nor is what it forces" with scenarios {
  rules = ".PHONY: FORCE\nbuild_id.h: FORCE\nmain.o: main.c build_id.h\nout.elf: main.o\n"
  files: List<Text> = ["build_id.h", "main.c", "main.o", "out.elf"]
  expect_report("--accept FORCE", rules, files, exit_code: 0, report: """
    Surveyed 4 files (3 outputs) at 2100-01-01T00:00:00Z.
    Accepted as meant: FORCE
    No trouble found.
    """)
}

test "accepted targets are named once each, in the order given" with scenarios {
  rules = "FORCE:\n.PHONY: stamp\nbuild_id.h: FORCE\ndate.h: stamp\nuart.o: uart.c\n"
  arguments = "--accept stamp --accept FORCE --accept stamp"
  expect_report(arguments, rules, ["build_id.h", "date.h", "uart.c"], exit_code: 0, report: """
    Surveyed 5 files (3 outputs) at 2100-01-01T00:00:00Z.
    Accepted as meant: stamp FORCE
    No trouble found.

    REBUILT ONCE, AS USUAL (1)
        uart.o (missing) has to be made
    """)
}

test "a target that isn't accepted is still trouble" with scenarios {
  rules = ".PHONY: FORCE prepare\nbuild_id.h: FORCE\nboot.o: prepare\nboot.elf: boot.o\n"
  expect_report("--accept FORCE", rules, ["build_id.h"], exit_code: 1, report: """
    Surveyed 3 files (3 outputs) at 2100-01-01T00:00:00Z.
    Accepted as meant: FORCE

    ROOTS OF THE TROUBLE (1)
      Phony targets that real outputs depend on. If that isn't meant, make each order-only.
        prepare (phony); never expires by itself

    REBUILT BY EVERY BUILD (2)
      Because of prepare; never expires by itself
        boot.o (missing) depends on prepare (phony), which never appears
        boot.elf (missing) depends on boot.o, which keeps being rebuilt
    """)
}

test "a forced rebuild is listed if another root keeps it going too" with scenarios {
  rules = ".PHONY: FORCE\nbuild_id.h: FORCE\nmain.o: build_id.h gone.h\ngone.h:\nfw.elf: main.o\n"
  expect_report("--accept FORCE", rules, ["build_id.h"], exit_code: 1, report: """
    Surveyed 4 files (3 outputs) at 2100-01-01T00:00:00Z.
    Accepted as meant: FORCE

    ROOTS OF THE TROUBLE (1)
      Missing inputs whose rules are empty. Restore each, or remove the list that names it.
        gone.h (missing); never expires by itself

    REBUILT BY EVERY BUILD (2)
      Because of gone.h; never expires by itself
        main.o (missing) depends on gone.h (missing), which never appears
        fw.elf (missing) depends on main.o, which keeps being rebuilt
    """)
}

test "--roots names the accepted targets too" with scenarios {
  rules = "FORCE: ;\nbuild_id.h: FORCE\nboot.o: boot.s\n"
  expect_report("--roots --accept FORCE", rules, ["build_id.h"], exit_code: 1, report: """
    Surveyed 4 files (2 outputs) at 2100-01-01T00:00:00Z.
    Accepted as meant: FORCE

    ROOTS OF THE TROUBLE (1)
      Missing inputs that no rule makes. Restore each, or remove the list that names it.
        boot.s (missing); never expires by itself
    """)
}

test "a target in a database can be accepted, if the goals need it" with scenarios {
  text = for_goal("all", [
    Entry { rule: "FORCE:" },
    rule("build_id.h: FORCE"),
    phony("all: main.o"),
    phony("clean:").unreached(),
    source("main.c"),
    rule("main.o: main.c build_id.h"),
  ])
  files: List<Text> = ["build_id.h", "main.c", "main.o"]
  expect_report("-C . --accept FORCE --make", text, files, exit_code: 0, report: """
    Surveyed 4 files (2 outputs) at 2100-01-01T00:00:00Z.
    For make's goals: all
    Accepted as meant: FORCE
    No trouble found.
    """)
  expect_refusal("-C . --accept clean --make", text, files, not_covered("clean"))
  expect_refusal("-C . --accept main.c --make", text, [], not_allowed("main.c"))
}

test "a target that isn't a root can be accepted" with scenarios {
  rules = ".PHONY: all\nall: uart.o\nuart.o: uart.c\n"
  expect_report("--accept all", rules, ["uart.c"], exit_code: 0, report: """
    Surveyed 2 files (1 output) at 2100-01-01T00:00:00Z.
    Accepted as meant: all
    No trouble found.

    REBUILT ONCE, AS USUAL (1)
        uart.o (missing) has to be made
    """)
}

test "an accepted target that can't be built still holds up its users" with scenarios {
  rules = "a.o: headers\nheaders: gone.h ;\n"
  expect_report("--accept headers", rules, [], exit_code: 1, report: """
    Surveyed 3 files (2 outputs) at 2100-01-01T00:00:00Z.
    Accepted as meant: headers

    ROOTS OF THE TROUBLE (1)
      Missing inputs that no rule makes. Restore each, or remove the list that names it.
        gone.h (missing); never expires by itself

    CAN'T BE BUILT (2)
      Because of gone.h; never expires by itself
        headers (missing) needs gone.h (missing), which can't be made
        a.o (missing) needs headers (missing), which can't be made
    """)
}

test "an accepted command may write a missing target, but an output that it forces won't"
    with scenarios {
  rules = """
    .PHONY: FORCE drivers
    main.o: main.c headers
    headers: config.h | version.h ;
    version.h: FORCE
    drv.elf: libdrv.a
    libdrv.a: drivers ;
    drivers: ; make -C drv
    """
  files: List<Text> = ["main.c", "config.h", "version.h"]
  expect_report("--accept FORCE --accept drivers", rules, files, exit_code: 1, report: """
    Surveyed 7 files (5 outputs) at 2100-01-01T00:00:00Z.
    Accepted as meant: FORCE drivers

    ROOTS OF THE TROUBLE (1)
      Missing inputs whose rules are empty. Restore each, or remove the list that names it.
        headers (missing); never expires by itself

    REBUILT BY EVERY BUILD (1)
      Because of headers; never expires by itself
        main.o (missing) depends on headers (missing), which never appears
    """)
}

test "an accepted target is no root as a folder, but a circle that it closes is" with scenarios {
  rules = "out/a.o: out\nout:\nb.o: stamp\nstamp: b.o\n.PHONY: stamp\n"
  expect_report("--accept out --accept stamp", rules, [], exit_code: 1, report: """
    Surveyed 3 files (2 outputs) at 2100-01-01T00:00:00Z.
    Accepted as meant: out stamp

    ROOTS OF THE TROUBLE (1)
      Circular dependencies. Break each: a circle may rebuild forever, which this report doesn't trace.
        stamp (phony) depends on b.o; never expires by itself
    """)
}

test "a name is written as the report shows it, and can't control the terminal" with scenarios {
  name = each("\u{fffd}c", "\u{1b}c")
  expect_report("--accept {name}", "a.o: \u{1b}c\n\u{1b}c:\n", [], exit_code: 0, report: """
    Surveyed 2 files (1 output) at 2100-01-01T00:00:00Z.
    Accepted as meant: \u{fffd}c
    No trouble found.
    """)
}

fn not_allowed(name: Str) -> Text {
  "can't accept {name}: it's neither phony nor a missing target whose rules do nothing"
}

fn not_covered(name: Str) -> Text {
  "can't accept {name}: the survey covers nothing by that name"
}

test "any other file is refused" with scenarios {
  name = each("boot.s", "boot.o", "group", "work", "here.h", "stamp")
  rules = "boot.o: boot.s\ngroup: boot.o\nwork: ; cc\nhere.h:\nstamp: here.h ;\n"
  expect_refusal("--accept {name}", rules, ["here.h", "stamp"], not_allowed(name))
}

test "a name that the report wouldn't show is refused, and each refusal is named" with scenarios {
  rules = ".PHONY: FORCE\nbuild_id.h: FORCE\n"
  name = each("FROCE", "./FORCE", ".PHONY")
  expect_refusal("--accept FORCE --accept {name}", rules, ["build_id.h"], not_covered(name))

  both = "{not_covered(name)}; {not_allowed("build_id.h")}"
  expect_refusal("--accept {name} --accept build_id.h", rules, [], both)
}
