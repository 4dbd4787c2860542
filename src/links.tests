// A link that was made after an input that's newer than its target has to be reported just as if
// the lists gave that target as an input. Any other link is an output like the rest.
import file_details
import io
import system { FakeDisk, FileTime }
import ./listed { project_on_disk, report_of }
import ./samples { now }
import ./times

with Fs, Disk, FileInfo, FileControl = FakeDisk.new()

table Date | seconds: Int {
  first    | -40
  second   | -30
  third    | -20
  fourth   | -10
  ahead    | 10
  far_off  | 20
}

// What the lists say of the link's target, rev2.h.
table Target | path: Str      | rules: Str {
  unlisted   | "/here/rev2.h" | ""
  source     | "rev2.h"       | "b.o: rev2.h\n"
  output     | "rev2.h"       | "rev2.h: rev2.in\n"
}

data Tree {
  target: Target,
  is_by_way_of_link: Bool,
  rev2_in: Date,
  rev2: Date,
  config: Date,
  makefile: Date,
  link: Date,
  object: Date,
}

fn set_date(name: Str, date: Date, nanos: Int = 5) {
  stored = FileTime.from_seconds(Int(now / times.second) + date.seconds, nanos)
  file_details.set_times("./{name}", stored, stored)
}

fn Tree.fill_disk(self) {
  top = io.Folder.open_to_edit(".")
  file_details.make_symlink_below(top, "current.h", "rev2.h")
  file_details.make_symlink_below(
    top,
    "board.h",
    if @is_by_way_of_link { "current.h" } else { "rev2.h" },
  )
  set_date("board.h", @link)
  files: List<(Text, Date)> = [
    ("rev2.in", @rev2_in),
    ("rev2.h", @rev2),
    (".config", @config),
    ("Makefile", @makefile),
    ("a.o", @object),
  ]
  for (name, date) in files {
    Fs.files[name] = []
    set_date(name, date)
  }
}

// The report's lines in sorted order, apart from those that count the files.
fn lines_about(list: Str) -> List<Text> {
  report_of(project_on_disk([list])).lines()[1..].map(line => "{line}").sorted()
}

fn has_lagging_link(list: Str) -> Bool {
  lines_about(list).any(line => line.contains("Links that stay older than an input"))
}

test "a link lags just if it was made no sooner than an input that's newer than its target" (
  tree: Tree,
) {
  tree.fill_disk()
  list = "{tree.target.rules}a.o: board.h\nboard.h: .config Makefile"
  has_not_helped = [tree.config, tree.makefile].any(
    input => tree.rev2.seconds < input.seconds <= tree.link.seconds
  )

  if has_not_helped {
    expect lines_about(list) == lines_about("{list} {tree.target.path}")
  } else {
    expect not has_lagging_link(list)
  }
}

const lagging = Tree {
  target: :unlisted,
  is_by_way_of_link: false,
  rev2_in: :first,
  rev2: :first,
  config: :second,
  makefile: :first,
  link: :third,
  object: :fourth,
}

test "an input that's order-only or phony doesn't make a link lag" {
  lagging.fill_disk()
  expect has_lagging_link("board.h: .config")
  expect not has_lagging_link(each("board.h: | .config", "board.h: .config\n.PHONY: .config"))
}

test "a link whose time is rounded down ties with an input in the same second" {
  lagging.fill_disk()
  nanos = each(0, 1)
  set_date("board.h", :second, nanos)
  expect has_lagging_link("board.h: .config") == (nanos == 0)
}

test "a link's target closes no circle that the lists don't have" {
  lagging.fill_disk()
  first = each("", "rev2.h: rev2.in\n")
  list = "{first}board.h: .config\n{each("rev2.h: board.h", "rev2.h: | board.h")}"
  expect has_lagging_link(list) and not lines_about(list).any(line => line.contains("Circular"))
}

test "a phony target that makes a link first closes no circle with the link's target" {
  lagging.fill_disk()
  list = "rev2.h: | prepare\nprepare: board.h\nboard.h: ; ln\n.PHONY: prepare"
  expect lines_about(list) == ["No trouble found."]
}

test "what uses a link misses no rebuild of the output behind it, however many links lead there" {
  Tree { ..lagging, is_by_way_of_link: true, rev2_in: :second }.fill_disk()
  links = each("board.h: ; ln", "board.h: current.h\ncurrent.h: ; ln", "board.h current.h: ; ln")
  expect lines_about("a.o: board.h\n{links}\nrev2.h: rev2.in")
    .any(line => line.starts_with("    a.o ") and line.ends_with("on rev2.h, which is rebuilt"))
}
