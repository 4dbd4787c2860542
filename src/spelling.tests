// However the lists spell their names, the same files have to come out, with the same dependencies.
import file_details
import io
import system { FakeDisk }
import ./listed { project_on_disk }

with Fs, Disk, FileInfo, FileControl = FakeDisk.new()

// a and b are files, c is missing, d is a link to a file that no list names, and e dangles.
type Name = a | b | c | d | e

table Spelling  | prefix: Str {
  plain         | ""
  absolute      | "/here/"
  by_parent     | "store/../"
  by_linked_dir | "same//"
}

// The input may be named by a link of its own, such as to-a.
data Dependency {
  output: Name,
  as_output: Spelling,
  input: Name,
  as_input: Spelling,
  by_link: Bool,
}

fn fill_disk() {
  for name in ["a", "b", "store/d"] { Fs.files[name] = [] }
  file_details.make_symlink(".", "same")
  file_details.make_symlink("store/d", "d")
  file_details.make_symlink("store/e", "e")
  top = io.Folder.open_to_edit(".")
  for name in Name.all {
    file_details.make_symlink_below(top, "to-{name.name}", name.name)
  }
}

fn Dependency.rule(self) -> Text {
  input = "{@as_input.prefix}{if @by_link { "to-" } else { "" }}{@input.name}"
  "{@as_output.prefix}{@output.name}: {input}"
}

test "a file is one file under all its names, and its rules add up" (drawn: List<Dependency>) {
  fill_disk()
  dependencies = drawn.filter(each => each.output != each.input)
  made = project_on_disk(dependencies.map(each => each.rule()))
  names = made.files.map(file => Name.from_name(file.name.last_bytes(1)) else panic("a name"))
  expect Set.of(names).size == names.size

  var found = Set.of(made.circular.map(edge => (names[edge.file], names[edge.input])))
  for id, file in made.files {
    expect file.is_output() == dependencies.any(each => each.output == names[id])
    for input in file.inputs { found.add((names[id], names[input])) }
  }

  expect found == Set.of(dependencies.map(each => (each.output, each.input)))
}
