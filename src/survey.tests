import ./samples { at, file, now }

fn survey_of(files: [File]) -> Survey { Survey(Project { files }, now) }

fn Survey.found(self, effect: Effect) -> List<Finding> {
  (@sections.first_where(each => each.effect == effect)
    else panic("each effect has a section")).findings
}

fn Survey.reasons(self, effect: Effect) -> List<(Id, Reason)> {
  @found(effect).map(finding => (finding.file, finding.reason))
}

test "an ordinary edit is no trouble" {
  result = survey_of([
    file("a.c", :source, at(-1)),
    file("a.o", :output, at(-9), [0]),
    file("a.elf", :output, at(-8), [1]),
    file("a.bin", :output, none, [2]),
    file("all", :phony, none, [3]),
  ])
  expect result.roots.is_empty()
  expect result.routine == [(1, :older_than(0)), (2, :input_rebuilt(1)), (3, :missing)]
}

test "each missing input is a root, and a chain can pass through a phony target" {
  result = survey_of([
    file("a.h", :source, none),
    file("b.h", :source, none),
    file("headers", :phony, none, [1, 0]),
    file("a.o", :output, at(-9), [2]),
    file("all", :phony, none, [3]),
  ])
  expect result.roots.map(root => root.file) == [1, 0]
  expect result.reasons(:blocked) == [(2, :input_unavailable(1)), (3, :input_unavailable(2))]
}
