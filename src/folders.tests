// Surveys lists in which outputs depend on folders, and checks which folders the report names
// against the rules themselves.
import file_details
import io
import system { FakeDisk, FileTime }
import ./disk
import ./listed { project_on_disk, summary_of }

with Fs, Disk, FileInfo, FileControl = FakeDisk.new()

// gone is missing.
table Folder | path: Str {
  top        | "."
  out        | "out"
  sub        | "out/sub"
  gone       | "gone"
}

type Spelling = relative | absolute | by_parent | by_link | with_slash

fn Folder.spelled(self, spelling: Spelling) -> Text {
  match spelling {
    :relative => @path
    :absolute => "/here/{@path}"
    :by_parent => "out/../{@path}"
    :by_link => "to-{@name}"
    :with_slash => "{@path}/."
  }
}

// all is phony.
type Target = a | b | all

data Dependency {
  home: Folder,
  as_home: Spelling,
  target: Target,
  input: Folder,
  as_input: Spelling,
  is_order_only: Bool,
}

fn Dependency.output(self) -> Text { "{@home.spelled(@as_home)}/{@home.name}-{@target.name}" }

fn Dependency.rule(self) -> Text {
  rule = "{@output()}: {if @is_order_only { "|" } else { "" }} {@input.spelled(@as_input)}\n"
  if @target is :all { rule + ".PHONY: {@output()}\n" } else { rule }
}

fn fill_disk() {
  for name in ["out/out-a", "out/sub/sub-b", "plain"] { Fs.files[name] = [] }
  top = io.Folder.open_to_edit(".")
  for folder in Folder.all {
    file_details.make_symlink_below(top, "to-{folder.name}", folder.path)
  }
}

fn place(name: Str) -> Text { disk.examine(".", [name])[0].place }

// Where each folder that the report names is, and the output that it's said to hold.
fn named_folders(list: Str) -> List<(Text, Text)> {
  summary = summary_of(project_on_disk([list]))
  var named = List<(Text, Text)>()
  for line in summary.lines() {
    (folder, some(rest)) = line.trim().cut_text(" holds ") else continue
    named.push((place(folder.cut(' ').0), place(rest.trim_suffix("; never expires by itself"))))
  }

  named.sorted()
}

test "a folder is named once, with its first output, just if an output in it depends on it" (
  dependencies: List<Dependency>,
  made_folders: List<(Folder, Spelling)>,
) {
  fill_disk()

  var expected = List<(Text, Text)>()
  for folder in Folder.all {
    inside = dependencies.filter(each => each.home == folder and each.target is not :all)
    culprits = inside.filter(each => each.input == folder and not each.is_order_only)
    first = inside.first_where(each => culprits.any(culprit => culprit.target == each.target))
    if first is some(each) { expected.push((place(folder.path), place(each.output()))) }
  }

  list = dependencies.map(each => each.rule()).join("")
    + made_folders.map(((folder, spelling)) => "{folder.spelled(spelling)}: ; mkdir\n").join("")
  expect named_folders(list) == expected.sorted()
}

test "neither a phony target nor a plain file is a folder" {
  fill_disk()
  expect named_folders(each("out/a.o: out\n.PHONY: out", "plain/a.o: plain")) == []
}

test "a folder is named even if it depends on that output in turn" {
  fill_disk()
  list = each("out: out/a.o\nout/a.o: out", "out/a.o: out\nout: out/a.o")
  expect named_folders(list) == [("/here/out", "/here/out/a.o")]
}

test "an output that's a link is in the folder that holds the link" {
  fill_disk()
  expect named_folders("to-sub: out\nto-out: | out") == []
  expect named_folders("to-sub: .") == [("/here", "/here/out/sub")]
}

test "the top of the file system is a folder like any other" {
  expect named_folders("/a.o: /") == [("/", "/a.o")]
}

test "a link to its own folder doesn't depend on that folder unless the lists say so" {
  fill_disk()
  file_details.set_times("/here", FileTime.from_seconds(1, 0), FileTime.from_seconds(1, 0))
  file_details.set_times("plain", FileTime.from_seconds(2, 0), FileTime.from_seconds(2, 0))
  expect named_folders("to-top: plain") == []
}
