import ./samples { at, file, now }

fn actions(files: [File]) -> List<Action> {
  predict(files, files.map(each => each.modified()), now).map(step => step.action)
}

test "an output is rebuilt if its input is newer by a nanosecond, and not if they tie" {
  output = file("a.o", :output, at(-9), [0])
  expect actions([file("a.c", :source, at(-9) + 1), output])[1] == :rebuilt_for(0)
  expect actions([file("a.c", :source, at(-9)), output])[1] == :left_alone
}

test "a rebuild spreads, but stops at an output that's dated in the future" {
  expect actions([
    file("a.o", :output, none),
    file("a.lib", :output, now, [0]),
    file("a.elf", :output, now + 1, [1]),
    file("a.bin", :output, at(-5), [2]),
  ]) == [:created, :rebuilt_for(0), :left_alone, :rebuilt_for(2)]
}

test "a missing input forces a rebuild if it has a rule, and otherwise blocks it" {
  output = file("a.o", :output, at(60), [0])
  expect actions([file("a.h", each(:placeholder, :phony), none), output])[1] == :rebuilt_for(0)
  expect actions([file("a.h", :source, none), output, file("a.elf", :output, none, [1])])
    == [:left_alone, :blocked_by(0), :blocked_by(1)]
}

test "an order-only input has to exist, but its time doesn't count" {
  output = File { ..file("a.o", :output, at(-9)), order_only: [0] }
  expect actions([file("out", :source, at(60)), output])[1] == :left_alone
  expect actions([file("out", :source, none), output])[1] == :blocked_by(0)
}

test "remaking a link doesn't make it newer" {
  expect actions([
    file("a.so.1", :output, at(-9)),
    file("Makefile", :source, at(-7)),
    file("a.so", :link(0), at(-9), [0, 1]),
    file("app", :output, at(-8), [2]),
  ])[2..] == [:rebuilt_for(1), :left_alone]
}

test "a link that's remade shows the new time of a file two links away" {
  expect actions([
    file("always", :phony, none),
    file("a.so.1.0", :output, at(30), [0]),
    file("a.so.1", :link(1), at(30), [1]),
    file("a.so", :link(2), at(30), [0, 2]),
    file("app", :output, at(20), [3]),
  ])[1..] == [:rebuilt_for(0), :left_alone, :rebuilt_for(0), :left_alone]
}
