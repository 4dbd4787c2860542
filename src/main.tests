// These tests run the real main on a simulated machine. test/ has those that need a real disk.
import server/scenarios { CommandResult, run_command, start_command }
import ./command { expect_report, refusal, with_files }

fn with_tool(scene: fn()) {
  files: [(Str, [u8]); 3] = [("fw/out/a.d", "a.o: a.c\n"), ("fw/a.c", ""), ("bad.d", "\na: $(B)\n")]
  scenarios.run(main, autostart: false, files: files, scene)
}

test "a list can be a file, a folder or standard input" with scenarios {
  list = each("fw/out/a.d", "fw", "-")
  with_tool(() => {
    expect run_command("-C fw --now 2100-01-01T02:00:00+02:00 {list}", input: "a.o: a.c")
      == CommandResult {
        stdout: """
          Surveyed 2 files (1 output) at 2100-01-01T00:00:00Z.
          No trouble found.

          REBUILT ONCE, AS USUAL (1)
              a.o (missing) has to be made

          """,
      }
  })
}

test "a folder's lists and standard input add up, and other files are left unread" with scenarios {
  with_files(["fw/src/main.c", "fw/src/uart.c", "fw/inc/my board.h"], () => {
    with_header = "out/main.o: src/main.c \\\n inc/my\\ board.h\n\ninc/my\\ board.h:\n"
    scenarios.write_file("fw/out/main.d", with_header)
    scenarios.write_file("fw/out/drv/uart.d", "out/drv/uart.o: src/uart.c\n")
    scenarios.write_file("fw/out/notes.txt", "not a rule\n")
    linking = "out/fw.elf: out/main.o out/drv/uart.o\n"
    expect run_command("--now 2100-01-01T00:00:00Z -C fw - fw/out", input: linking)
      == CommandResult {
        stdout: """
          Surveyed 6 files (3 outputs) at 2100-01-01T00:00:00Z.
          No trouble found.

          REBUILT ONCE, AS USUAL (3)
              out/main.o (missing) has to be made
              out/drv/uart.o (missing) has to be made
              out/fw.elf (missing) has to be made

          """,
      }
  })
}

test "trouble exits with 1, and a name can't control the terminal" with scenarios {
  with_tool(() => {
    result = run_command("--roots -", input: "a.o: \u{1b}c")
    expect result.exit_code == 1
    expect result.stdout.ends_with("    \u{fffd}c (missing); never expires by itself\n")
  })
}

test "what can't be surveyed exits with 2, and says why" with scenarios {
  with_tool(() => {
    expect run_command("x.d") == refusal("x.d: no such file or folder")
    expect run_command("fw bad.d") == refusal("bad.d:2: make's variables aren't supported")
    expect run_command("-", input: "a.h:") == refusal("the lists name no outputs")
    expect run_command("-C nowhere fw") == refusal("nowhere: no such file or folder")
    expect run_command("").exit_code == 2
    expect run_command("--now soon fw").exit_code == 2
  })
}

test "a refusal's line number counts each continued line" with scenarios {
  with_files(["main.c", "config.h"], () => {
    scenarios.write_file("fw.d", "main.o: main.c \\\n config.h\nfw.elf: $(OBJS)\n")
    expect run_command("fw.d") == refusal("fw.d:3: make's variables aren't supported")
  })
}

test "a reader that goes away ends the tool with 141" with scenarios {
  with_tool(() => {
    process = start_command("fw")
    process.close_output()
    expect process.wait_for_exit(1m) == 141
  })
}

test "a circle is a root, and its files are still listed as rebuilt" with scenarios {
  rules = "fw.elf: main.c symbols.c\nsymbols.c: fw.elf\n"
  expect_report("", rules, ["main.c"], exit_code: 1, report: """
    Surveyed 3 files (2 outputs) at 2100-01-01T00:00:00Z.

    ROOTS OF THE TROUBLE (1)
      Circular dependencies. Break each: a circle may rebuild forever, which this report doesn't trace.
        symbols.c (missing) depends on fw.elf; never expires by itself

    REBUILT ONCE, AS USUAL (2)
        symbols.c (missing) has to be made
        fw.elf (missing) has to be made
    """)
}

test "only the first five roots of a kind are named" with scenarios {
  rules = "main.o: a.h b.h c.h d.h e.h f.h g.h\n"
  expect_report("", rules, [], exit_code: 1, report: """
    Surveyed 8 files (1 output) at 2100-01-01T00:00:00Z.

    ROOTS OF THE TROUBLE (7)
      Missing inputs that no rule makes. Restore each, or remove the list that names it.
        a.h (missing); never expires by itself
        b.h (missing); never expires by itself
        c.h (missing); never expires by itself
        d.h (missing); never expires by itself
        e.h (missing); never expires by itself
        and 2 more, which --roots lists; the longest-lasting never expires by itself

    CAN'T BE BUILT (1)
      Because of a.h; never expires by itself
        main.o (missing) needs a.h (missing), which can't be made
    """)
}

test "an output holds up what uses it by a second name" with scenarios {
  rules = "gen.h: gen.in\nmain.o: src/main.c src/../gen.h\n"
  expect_report("", rules, ["src/main.c"], exit_code: 1, report: """
    Surveyed 4 files (2 outputs) at 2100-01-01T00:00:00Z.

    ROOTS OF THE TROUBLE (1)
      Missing inputs that no rule makes. Restore each, or remove the list that names it.
        gen.in (missing); never expires by itself

    CAN'T BE BUILT (2)
      Because of gen.in; never expires by itself
        gen.h (missing) needs gen.in (missing), which can't be made
        main.o (missing) needs gen.h (missing), which can't be made
    """)
}

const sources: List<Text> = ["a.c", "b.c", "b.h", "c.h", "parse.y"]

test "a folder that its own outputs depend on is a root" with scenarios {
  rules = "out/a.o: a.c out\nout/b.o: b.c out\nout: ; mkdir out\n"
  expect_report("", rules, sources, exit_code: 1, report: """
    Surveyed 5 files (3 outputs) at 2100-01-01T00:00:00Z.

    ROOTS OF THE TROUBLE (1)
      Folders that outputs in them depend on. Make each order-only: it may cause endless rebuilds, which this report doesn't trace.
        out (missing) holds out/a.o; never expires by itself

    REBUILT ONCE, AS USUAL (3)
        out (missing) has to be made
        out/a.o (missing) has to be made
        out/b.o (missing) has to be made
    """)
}

test "that folder may be spelled another way" with scenarios {
  rules = "./out/a.o: a.c out/\nout/: ; mkdir out\n"
  expect_report("--roots", rules, sources, exit_code: 1, report: """
    Surveyed 3 files (2 outputs) at 2100-01-01T00:00:00Z.

    ROOTS OF THE TROUBLE (1)
      Folders that outputs in them depend on. Make each order-only: it may cause endless rebuilds, which this report doesn't trace.
        out/ (missing) holds out/a.o; never expires by itself
    """)
}

test "a folder that's order-only or higher up is no trouble" with scenarios {
  rules = "out/a.o: a.c | out\nout/sub/b.o: b.c out\nout: ; mkdir -p out/sub\n"
  expect_report("", rules, sources, exit_code: 0, report: """
    Surveyed 5 files (3 outputs) at 2100-01-01T00:00:00Z.
    No trouble found.

    REBUILT ONCE, AS USUAL (3)
        out (missing) has to be made
        out/a.o (missing) has to be made
        out/sub/b.o (missing) has to be made
    """)
}

test "a missing target whose recipe does nothing never appears" with scenarios {
  rules = "a.o: a.c headers\nheaders: b.h ;\nfw.elf: a.o\n"
  expect_report("", rules, sources, exit_code: 1, report: """
    Surveyed 5 files (3 outputs) at 2100-01-01T00:00:00Z.

    ROOTS OF THE TROUBLE (1)
      Missing inputs whose rules are empty. Restore each, or remove the list that names it.
        headers (missing); never expires by itself

    REBUILT BY EVERY BUILD (2)
      Because of headers; never expires by itself
        a.o (missing) depends on headers (missing), which never appears
        fw.elf (missing) depends on a.o, which keeps being rebuilt
    """)
}

test "that recipe may be in any of its rules" with scenarios {
  rules = "a.o: a.c headers\nheaders: b.h\n\t@:\nheaders: c.h\n"
  expect_report("--roots", rules, sources, exit_code: 1, report: """
    Surveyed 5 files (2 outputs) at 2100-01-01T00:00:00Z.

    ROOTS OF THE TROUBLE (1)
      Missing inputs whose rules are empty. Restore each, or remove the list that names it.
        headers (missing); never expires by itself
    """)
}

test "a missing input that the build makes may write such a target" with scenarios {
  rules = "a.o: a.c parse.h\nparse.h: parse.c ;\nparse.c: parse.y\n"
  expect_report("", rules, sources, exit_code: 0, report: """
    Surveyed 5 files (3 outputs) at 2100-01-01T00:00:00Z.
    No trouble found.

    REBUILT ONCE, AS USUAL (3)
        parse.c (missing) has to be made
        parse.h (missing) has to be made
        a.o (missing) has to be made
    """)
}

test "so may a missing output that's order-only" with scenarios {
  rules = "main.o: main.c headers\nheaders: config.h | out ;\nout: ; mkdir out\n"
  expect_report("", rules, ["main.c", "config.h"], exit_code: 0, report: """
    Surveyed 5 files (3 outputs) at 2100-01-01T00:00:00Z.
    No trouble found.

    REBUILT ONCE, AS USUAL (3)
        out (missing) has to be made
        headers (missing) has to be made
        main.o (missing) has to be made
    """)
}

test "a target with no recipe at all is expected to be made" with scenarios {
  rules = "a.o: a.c headers\nheaders: b.h\n"
  expect_report("", rules, sources, exit_code: 0, report: """
    Surveyed 4 files (2 outputs) at 2100-01-01T00:00:00Z.
    No trouble found.

    REBUILT ONCE, AS USUAL (2)
        headers (missing) has to be made
        a.o (missing) has to be made
    """)
}

test "a target that can't be built is blocked, though its recipe does nothing" with scenarios {
  rules = "a.o: a.c headers\nheaders: gone.h ;\n"
  expect_report("", rules, sources, exit_code: 1, report: """
    Surveyed 4 files (2 outputs) at 2100-01-01T00:00:00Z.

    ROOTS OF THE TROUBLE (1)
      Missing inputs that no rule makes. Restore each, or remove the list that names it.
        gone.h (missing); never expires by itself

    CAN'T BE BUILT (2)
      Because of gone.h; never expires by itself
        headers (missing) needs gone.h (missing), which can't be made
        a.o (missing) needs headers (missing), which can't be made
    """)
}

test "a command after a continued comment writes its target" with scenarios {
  rules = "fw: v.h ; touch $@\nv.h:\n\t@# the build number \\\n\techo 1 > $@\n"
  expect_report("", rules, sources, exit_code: 0, report: """
    Surveyed 2 files (2 outputs) at 2100-01-01T00:00:00Z.
    No trouble found.

    REBUILT ONCE, AS USUAL (2)
        v.h (missing) has to be made
        fw (missing) has to be made
    """)
}
