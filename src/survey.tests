import ./project { Status }
import ./samples { at, file, now }

fn survey_of(files: [File]) -> Survey { Survey(Project { files }, now) }

fn Survey.found(self, effect: Effect) -> List<Finding> {
  (@sections.first_where(each => each.effect == effect)
    else panic("each effect has a section")).findings
}

fn Survey.reasons(self, effect: Effect) -> List<(Id, Reason)> {
  @found(effect).map(finding => (finding.file, finding.reason))
}

test "an ordinary edit is no trouble" {
  result = survey_of([
    file("a.c", :source, at(-1)),
    file("a.o", :output, at(-9), [0]),
    file("a.elf", :output, at(-8), [1]),
    file("a.bin", :output, none, [2]),
    file("all", :phony, none, [3]),
  ])
  expect result.roots.is_empty()
  expect result.routine == [(1, :older_than(0)), (2, :input_rebuilt(1)), (3, :missing)]
}

test "each missing input is a root, and a chain can pass through a phony target" {
  result = survey_of([
    file("a.h", :source, none),
    file("b.h", :source, none),
    file("headers", :phony, none, [1, 0]),
    file("a.o", :output, at(-9), [2]),
    file("all", :phony, none, [3]),
  ])
  expect result.roots.map(root => (root.file, root.fault))
    == [(1, :missing_input), (0, :missing_input), (2, :phony_input)]
  expect result.reasons(:blocked) == [(2, :input_unavailable(1)), (3, :input_unavailable(2))]
}

fn Survey.expiries(self, effect: Effect) -> List<(Id, findings.Expiry)> {
  @found(effect).map(finding => (finding.file, finding.root.expiry))
}

test "an output repeats until the last of its future inputs has passed" {
  result = survey_of([
    file("a.h", :source, at(10)),
    file("b.h", :source, at(20)),
    file("a.o", :output, at(-9), [0]),
    file("a.elf", :output, at(-8), [2, 1]),
    file("a.bin", :output, none, [3]),
  ])
  expect result.reasons(:repeating)
    == [(2, :input_ahead(0)), (3, :input_ahead(1)), (4, :input_repeats(3))]
  expect result.expiries(:repeating) == [(2, :at(at(10))), (3, :at(at(20))), (4, :at(at(20)))]
  expect result.roots.map(root => root.file) == [1, 0] and result.routine.is_empty()
}

test "a future date that the next build overwrites doesn't set the expiry" {
  result = survey_of([
    file("a.h", :source, at(20)),
    file("a.o", :output, at(10), [0]),
    file("a.elf", :output, at(-9), [1]),
  ])
  expect result.reasons(:repeating) == [(1, :input_ahead(0)), (2, :input_repeats(1))]
  expect result.expiries(:repeating) == [(1, :at(at(20))), (2, :at(at(20)))]
}

test "a future output holds back a vanished header only until its date" {
  result = survey_of([
    file("gone.h", :placeholder, none),
    file("a.o", :output, at(-9), [0]),
    file("a.elf", :output, at(10), [1]),
    file("a.bin", :output, at(-8), [2]),
  ])
  expect result.reasons(:repeating) == [(1, :input_absent(0)), (3, :input_ahead(2))]
  expect result.expiries(:repeating) == [(1, :permanent), (3, :permanent)]
  expect result.reasons(:repeating_later) == [(2, :input_repeats(1))]
}

test "a link that's older than another of its inputs never catches up" {
  result = survey_of([
    file("a.so.1", :output, at(-9)),
    file("Makefile", :source, at(each(-5, 5))),
    file("a.so", :link(0), at(-9), [0, 1]),
    file("app", :output, at(-8), [2]),
  ])
  expect result.found(:repeating) == [
    Finding {
      file: 2,
      reason: :lags_behind(1),
      root: Root { file: 2, fault: :lagging_link, expiry: :permanent },
    },
  ]
}

test "a future date that nothing compares is no trouble" {
  expect survey_of([
    file("out", :source, at(10)),
    File { ..file("a.o", :output, at(-9)), order_only: [0] },
    file("all", :phony, at(10), [0, 1]),
  ]).roots.is_empty()
}

test "all that's made from a future output can hide edits, even if it's missing or blocked" {
  result = survey_of([
    file("a.o", :output, now + 1),
    file("b.o", :output, at(20)),
    file("c.o", :output, now),
    file("gone.ld", :source, none),
    file("a.elf", :output, none, [0, 2, 3]),
    file("a.bin", :output, at(10), [4, 1]),
  ])
  expect result.reasons(:hiding)
    == [(0, :dated_ahead), (1, :dated_ahead), (4, :made_from(0)), (5, :made_from(1))]
  expect result.expiries(:hiding)[2..] == [(4, :at(now + 1)), (5, :at(at(20)))]
  expect result.roots.map(root => root.file) == [0, 1, 3, 5]
}

test "a future output misses its input's rebuild, for good unless that keeps coming" {
  (edited, expiry): (Int, findings.Expiry) =
    each((-1, :permanent), (5, :permanent), (10, :at(at(10))), (20, :at(at(10))))
  result = survey_of([
    file("a.c", :source, at(edited)),
    file("a.o", :output, at(-9), [0]),
    file("a.elf", :output, at(10), [1]),
    file("a.bin", :output, none, [2]),
    file("a.zip", :output, at(30), [2]),
  ])
  expect result.reasons(:stale) == [(2, :misses_rebuild(1)), (3, :made_from(2)), (4, :made_from(2))]
  expect result.expiries(:stale) == [(2, expiry), (3, expiry), (4, :permanent)]
}

test "the change time shows a hidden edit, even after the future date has passed" {
  modified = at(each(-2, 10))
  written = each(-9, -3)
  status = Status { modified, changed: at(written), identity: (0, 0) }
  result =
    survey_of([file("a.c", :source, at(-5)), File { ..file("a.o", :output, none, [0]), status }])
  expect result.reasons(:stale).has((1, :misses_edit(0))) == (written < -5)
  expect result.roots.any(root => root.expiry is :permanent) == (written < -5)
}

test "a tie is an equal time, or an input that's rounded within the output's second" {
  (input, output, is_tie): (Time, Time, Bool) = each(
    (at(-9), at(-9), true),
    (at(-9) + 5, at(-9) + 5, true),
    (at(-9), at(-8) - 1, true),
    (at(-9), at(-8), false),
    (at(-9) + 1, at(-9) + 2, false),
    (at(-9) + 1, at(-9), false),
  )
  result = survey_of([
    file("a.c", :source, input),
    file("a.o", :output, output, [0]),
    file("a.elf", :output, at(-1), [1]),
  ])
  expect result.reasons(:tied) == if is_tie { [(1, :ties_with(0)), (2, :made_from(1))] } else { [] }
}

test "a tie doesn't matter if the output is rebuilt anyway" {
  expect survey_of([
    file("a.c", :source, at(-9)),
    file("a.h", :source, at(-1)),
    file("a.o", :output, at(-9), [0, 1]),
  ]).roots.is_empty()
}

test "a rebuild is only called needless if rounding is its one cause" {
  result = survey_of([
    file("a.c", :source, at(-9) + 5),
    file("a.o", :output, at(-9), [0]),
    file("a.elf", :output, at(-8), [1]),
    file("key", :source, at(-1)),
    file("a.bin", :output, at(-7), [2, 3]),
  ])
  expect result.reasons(:needless) == [(1, :older_than(0)), (2, :input_rebuilt(1))]
  expect result.routine == [(4, :input_rebuilt(2))]
}

test "a link falls behind an input whose last rebuild comes just after the link's own time" {
  date = at(each(0, 10))
  result = survey_of([
    file("version", :source, date),
    file("stamp", :output, none, [0]),
    file("a.so.1", :output, date),
    file("a.so", :link(2), date, [1, 2]),
  ])
  expect result.reasons(if date == now { :repeating } else { :repeating_later })
    == [(3, :lags_behind(1))]
}

test "a link keeps up if its target shares in that last rebuild" {
  expect survey_of([
    file("version", :source, at(10)),
    file("stamp", :output, none, [0]),
    file("a.so.1", :output, at(10), [1]),
    file("a.so", :link(2), at(10), [1, 2]),
  ])
    .found(:repeating_later)
    .is_empty()
}

test "a future output misses a rebuild behind a link that's left alone" {
  result = survey_of([
    file("a.c", :source, at(20)),
    file("a.so.1", :output, at(10), [0]),
    file("a.so", :link(1), at(10), [1]),
    file("app", :output, at(30), [2]),
  ])
  expect result.reasons(:stale) == [(3, :misses_rebuild(2))]
  expect result.expiries(:stale) == [(3, :permanent)]
}

test "an input that the build has just written isn't said to be dated in the future" {
  result = survey_of([
    file("gone.h", :placeholder, none),
    file("stamp", :output, at(-9), [0]),
    file("a.conf", :source, at(-8)),
    file("link", :link(2), at(-8), [1, 2]),
  ])
  expect result.reasons(:repeating) == [(1, :input_absent(0)), (3, :input_repeats(1))]
}

test "an input that only repeats once its date has passed isn't said to repeat already" {
  result = survey_of([
    file("gone.h", :placeholder, none),
    file("a.o", :output, at(-9), [0]),
    file("a.elf", :output, at(10), [1]),
    file("a.bin", :output, at(20), [2]),
  ])
  expect result.reasons(:repeating_later) == [(2, :input_repeats(1)), (3, :input_will_repeat(2))]
}

fn idle(name: Str, inputs: [Id]) -> File {
  File { ..file(name, :output, none, inputs), recipe: :idle }
}

test "a target that never appears is no trouble unless a real output has it as an ordinary input" {
  result = survey_of([
    file("b.h", :source, at(each(-20, 20))),
    idle("headers", [0]),
    idle("all", [1]),
    file("check", :phony, none, [2]),
    File { ..file("a.o", :output, at(-9)), order_only: [2] },
  ])
  expect result.roots.is_empty() and result.routine.is_empty()
}

test "a target that never appears doesn't write another, and each is a root" {
  result = survey_of([
    file("b.h", :source, at(-20)),
    idle("inner", [0]),
    idle("outer", [1]),
    file("a.o", :output, at(-9), [2]),
  ])
  expect result.roots.map(root => (root.file, root.fault))
    == [(2, :vanished_input), (1, :vanished_input)]
  expect result.reasons(:repeating) == [(3, :input_absent(2))] and result.routine.is_empty()
}

test "a missing output whose recipe runs may write such a target, even if it's order-only" {
  result = survey_of([
    File { ..file("generate", :output, none), recipe: :command },
    each(idle("parse.h", [0]), File { ..idle("parse.h", []), order_only: [0] }),
    file("a.o", :output, at(-9), [1]),
  ])
  expect result.roots.is_empty() and result.routine.has((1, :missing))
}

test "rebuilds for such a target don't expire with the future date behind an input that exists" {
  result = survey_of([
    file("gen.in", :source, at(10)),
    file("gen.h", :output, at(-20), [0]),
    idle("headers", [1]),
    file("main.o", :output, at(-9), [2]),
  ])
  expect result.expiries(:repeating) == [(1, :at(at(10))), (3, :permanent)]
  expect result.roots.has(Root { file: 2, fault: :vanished_input, expiry: :permanent })
}

test "a target that exists is an ordinary output, though its recipe does nothing" {
  result = survey_of([
    file("b.h", :source, at(-5)),
    File { ..file("headers", :output, at(-20), [0]), recipe: :idle },
  ])
  expect result.roots.is_empty() and result.routine == [(1, :older_than(0))]
}

fn accepting(target: Id, files: [File]) -> Survey {
  Survey(Project { files }, now, Accepted { targets: Set.of([target]) })
}

test "a rebuild stays if a root that isn't accepted forces it too, whichever input comes first" {
  result = accepting(0, [
    file("FORCE", :phony, none),
    file("gone.h", :placeholder, none),
    file("build_id.h", :output, at(-9), [0]),
    file("a.o", :output, at(-8), each([2, 1], [1, 2])),
    file("a.elf", :output, at(-7), each([2, 3], [3, 2])),
    file("a.bin", :output, at(10), each([2, 4], [4, 2])),
  ])
  expect result.reasons(:repeating) == [(3, :input_absent(1)), (4, :input_repeats(3))]
  expect result.reasons(:repeating_later) == [(5, :input_repeats(4))]
  expect (result.found(:repeating) + result.found(:repeating_later)).all(
    finding => finding.root == Root { file: 1, fault: :vanished_input, expiry: :permanent }
  )
}

test "a rebuild that an accepted target forces isn't said to stop at a future date" {
  result = accepting(0, [
    file("FORCE", :phony, none),
    file("a.h", :source, at(10)),
    file("a.o", :output, at(-9), [1, 0]),
    file("b.o", :output, at(-9), [1]),
  ])
  expect result.expiries(:repeating) == [(3, :at(at(10)))] and result.routine.is_empty()
  expect result.roots == [Root { file: 1, fault: :future_input, expiry: :at(at(10)) }]
}

test "a future output still misses the rebuilds that an accepted target forces" {
  result = accepting(0, [
    file("FORCE", :phony, none),
    file("a.o", :output, at(-9), [0]),
    file("a.elf", :output, at(10), [1]),
  ])
  expect result.found(:repeating).is_empty() and result.found(:repeating_later).is_empty()
  expect result.reasons(:stale) == [(2, :misses_rebuild(1))]
  expect result.roots == [Root { file: 2, fault: :future_output, expiry: :at(at(10)) }]
}

test "an ordinary rebuild's chain goes on past a link whose own line is left out" {
  result = accepting(0, [
    file("FORCE", :phony, none),
    file("a.so.1", :output, none),
    file("a.so", :link(1), none, [0, 1]),
    file("app", :output, at(-9), [2]),
  ])
  expect result.roots.is_empty() and result.routine == [(1, :missing), (3, :target_rebuilt(2))]
}

test "an accepted target is no root as a dangling link that would stay older than an input" {
  result = accepting(2, [
    file("a.conf", :source, at(10)),
    file("a.so.1", :output, none),
    File { ..file("a.so", :link(1), none, [0, 1]), recipe: :idle },
  ])
  expect result.roots.map(root => root.file) == [0] and result.found(:repeating).is_empty()
}
