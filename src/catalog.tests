import ./listed { project_with }
import ./project { Status, is_ordered }

// Makes a project in which each of `links` leads to its second name, and the other names to
// themselves.
fn project_of(lists: [Text], links: [(Text, Text)] = [], exists: Bool = true) -> Project {
  targets = Map.of_pairs(links)
  status = if exists { some(Status { modified: 0, changed: 0, identity: (0, 0) }) } else { none }
  project_with(lists, name => Sighting {
    status,
    place: targets.get(name) else name,
    link_time: if targets.has(name) { some(0) } else { none },
    by_way_of: if targets.has(name) { [name] } else { [] },
  })
}

fn Project.named(self, name: Str) -> File { @files[@ids[name]] }

fn Project.inputs_of(self, name: Str) -> List<Text> {
  @named(name).inputs.map(id => @files[id].name)
}

test "rules for one output add up, across lists" {
  made = project_of([
    "a.o: a.c b.h\nb.h:\nc.h:",
    "a.o: b.h c.h\nc.h: ; gen\nall: a.o\n.PHONY: all",
    "c.h:",
  ])
  expect made.inputs_of("a.o") == ["a.c", "b.h", "c.h"]
  expect made.files.map(file => file.role) == [:source, :placeholder, :output, :output, :phony]
}

test "a target's recipe is idle if some rule gives it one, under any name, and none has a command" {
  recipes: List<(Text, Recipe)> = [("", :unstated), (";", :idle), ("; cc", :command)]
  (one, other) = (recipes[each(0..3)], recipes[each(0..3)])
  name = each("a", "alias")
  made = project_of(["a: b {one.0}", "{name}: {other.0}"], [("alias", "a")], exists: false)

  // That makes the link an output of its own.
  if name == "alias" and other.1 is :command { return }

  expect made.named("a").recipe == Recipe.all[max(Int(one.1), Int(other.1))]
}

test "the dependency that closes a circle is set aside" {
  made = project_of(["a: b\nb: a b"])
  expect made.inputs_of("a") == ["b"] and made.inputs_of("b").is_empty()
  expect made.circular == [Circular { file: 0, input: 1 }, Circular { file: 0, input: 0 }]
}

test "an input that's a link to an output is that output" {
  made =
    project_of(["a.o: alias.h\ngen.h: gen.in alias.h"], [("alias.h", "gen.h")], each(true, false))
  expect made.inputs_of("a.o") == ["gen.h"] and made.inputs_of("gen.h") == ["gen.in"]
  expect made.circular.is_empty()
}

test "two names for a source are one file, unless it's missing and only one has a rule" {
  expect project_of(["a.o: b.h c.h\nb.h:"], [("c.h", "b.h")]).inputs_of("a.o") == ["b.h"]
  expect project_of(["a.o: b.h c.h\nb.h:"], [("c.h", "b.h")], false).inputs_of("a.o")
    == ["b.h", "c.h"]
}

test "an output that links to its own input is a link" {
  made = project_of(["a.so: a.so.1\nb: c"], [("a.so", "a.so.1"), ("b", "elsewhere")])
  expect made.named("a.so").role == :link(made.ids["a.so.1"]) and made.named("b").role == :output
}

type Name = a | b | c | d | e

test "any rules give an ordered project that accounts for each dependency" (
  edges: List<(Name, Name)>,
) {
  made = project_of([edges.map(((output, input)) => "{output.name}: {input.name}\n").join("")])
  expect is_ordered(made.files)
  for (output, input) in edges {
    edge = Circular { file: made.ids[output.name], input: made.ids[input.name] }
    expect made.files[edge.file].inputs.has(edge.input) != made.circular.has(edge)
  }
}
