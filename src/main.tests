// These tests run the real main on a simulated machine. test/ has those that need a real disk.
import server/scenarios { CommandResult, run_command, start_command }

fn with_tool(scene: fn()) {
  files: [(Str, [u8]); 3] = [("fw/out/a.d", "a.o: a.c\n"), ("fw/a.c", ""), ("bad.d", "\na: $(B)\n")]
  scenarios.run(main, autostart: false, files: files, scene)
}

fn refusal(message: Str) -> CommandResult {
  CommandResult { exit_code: 2, stderr: "skew: {message}\n" }
}

test "a list can be a file, a folder or standard input" with scenarios {
  list = each("fw/out/a.d", "fw", "-")
  with_tool(() => {
    expect run_command("-C fw --now 2100-01-01T02:00:00+02:00 {list}", input: "a.o: a.c")
      == CommandResult {
        stdout: """
          Surveyed 2 files (1 output) at 2100-01-01T00:00:00Z.
          No trouble found.

          REBUILT ONCE, AS USUAL (1)
              a.o (missing) has to be made

          """,
      }
  })
}

test "trouble exits with 1, and a name can't control the terminal" with scenarios {
  with_tool(() => {
    result = run_command("--roots -", input: "a.o: \u{1b}c")
    expect result.exit_code == 1
    expect result.stdout.ends_with("    \u{fffd}c (missing); never expires by itself\n")
  })
}

test "what can't be surveyed exits with 2, and says why" with scenarios {
  with_tool(() => {
    expect run_command("x.d") == refusal("x.d: no such file or folder")
    expect run_command("fw bad.d") == refusal("bad.d:2: make's variables aren't supported")
    expect run_command("-", input: "a.h:") == refusal("the lists name no outputs")
    expect run_command("-C nowhere fw") == refusal("nowhere: no such file or folder")
    expect run_command("").exit_code == 2
    expect run_command("--now soon fw").exit_code == 2
  })
}

test "a reader that goes away ends the tool with 141" with scenarios {
  with_tool(() => {
    process = start_command("fw")
    process.close_output()
    expect process.wait_for_exit(1m) == 141
  })
}
