test "reads what gcc -MD -MP writes" {
  newline = each("\n", "\r\n")
  expect parse("a.o: a.c \\{newline} inc/a.h{newline}{newline}inc/a.h:{newline}").rules
    == [Rule { targets: ["a.o"], inputs: ["a.c", "inc/a.h"] }, Rule { targets: ["inc/a.h"] }]
}

test "reads several targets, order-only inputs and comments" {
  colon = each(":", " :", " &:", "&:")
  expect parse("# top\na ./b{colon} .//c ./ | d # e: f").rules
    == [Rule { targets: ["a", "b"], inputs: ["c", "./"], order_only: ["d"] }]
}

test "a recipe is noticed, whatever syntax it holds" {
  expect parse(each("a:\n\t$(CC) x=1 \\\nb: c\n", "a: ; $(CC)")).rules
    == [Rule { targets: ["a"], recipe: :command }]
}

test "a recipe that does nothing has no command" {
  (line, recipe): (Str, Recipe) =
    each(("", :idle), ("@:", :idle), ("# x", :idle), (": > a", :command), ("true; cc", :command))
  expect parse("a:{each(";", "\n\t")}{line}").rules == [Rule { targets: ["a"], recipe }]
}

test "special targets aren't files" {
  expect parse(".PHONY: all clean\n.SUFFIXES: .c\n") == Depfile { phony: ["all", "clean"] }
  expect parse(".PHONY: | all\n.NOTINTERMEDIATE:") == Depfile { phony: ["all"] }
}

test "undoes make's escapes" {
  expect parse(`a: b\ c d\#e f$$g h\:i j\k l\\ m\\\ n 5%`).rules[0].inputs
    == ["b c", "d#e", "f$g", "h:i", `j\k`, `l\`, `m\ n`, "5%"]
}

test "a name that isn't UTF-8 is kept" {
  expect parse([0xff, ':']).rules[0].targets == [system.decode_file_name([0xff])]
}

test "what only make could understand is refused, with its line" {
  (line, problem): (Str, Problem) = each(
    ("a.o a.c", :not_a_rule),
    ("include x.d", :directive),
    ("export a: b", :directive),
    ("vpath a.c src:lib", :directive),
    (": a", :not_a_rule),
    ("a: b | c | d", :not_a_rule),
    ("CC := gcc", :variable),
    ("a: $(OBJS)", :variable),
    ("%.o: %.c", :pattern),
    ("a: *.c", :pattern),
    ("a: ~/b", :pattern),
    ("a: ./~ann/b", :pattern),
    ("a.o: [a].c", :pattern),
    (".c.o:", :suffix_rule),
    ("a ./.sh: b", :suffix_rule),
    (".SUFFIXES: .c .hex", :suffix_rule),
    ("a: -lm", :library),
    (`a: b\|c`, :unclear_escape),
    (`a: b\ `, :unclear_escape),
    ("a: b\rc", :odd_space),
    ("a:: b", :second_colon),
    ("lib.a(a.o): a.o", :archive_member),
    ("a: lib.a(a.o b.o)", :archive_member),
    (".SECONDARY:", :special_target),
    ("a: b .WAIT c", :special_target),
    ("a: b\0", :zero_byte),
  )
  expect parse("x: \\\n y\n{line}\n") fails Error { line_number: 3, problem: found }
    and found == problem
}

expect parse("\tcc a.c") fails Error { line_number: 1, problem: :stray_recipe }
expect parse("a: b \\\n c \\") fails Error { line_number: 2, problem: :cut_short }

test "a name that only resembles make's syntax is a file" {
  name: Text = each(".config", ".config.h", "a.c.o", "out/.c.o", "include", "a~", "a-lm", "(a).c")
  expect parse("{name}: {name}").rules == [Rule { targets: [name], inputs: [name] }]
}

expect parse(`a: b\\\` + "\nc").rules[0].inputs == ["b c"]
expect parse("\u{feff}a: b").rules == [Rule { targets: ["a"], inputs: ["b"] }]

table Piece       | plain: Str | written: Str {
  letter          | "a"        | "a"
  space           | " "        | `\ `
  hash            | "#"        | `\#`
  colon           | ":"        | `\:`
  dollar          | "$"        | "$$"
  backslash       | `\b`       | `\b`
  backslash_space | `\ `       | `\\\ `
}

test "an escaped name reads back, unless it ends with a space" (first: Piece, rest: List<Piece>) {
  name = first.plain + rest.map(piece => piece.plain).join("")
  written = first.written + rest.map(piece => piece.written).join("")
  if name.ends_with(" ") {
    expect parse("{written}: {written}") fails Error { problem: :unclear_escape, .. }
  } else {
    expect parse("{written}: {written}").rules == [Rule { targets: [name], inputs: [name] }]
  }
}

test "any bytes are read or refused" (picks: List<u8>) {
  alphabet = "a./\\ \t\r\n:|;#$&".bytes
  depfile = parse(picks.map(pick => alphabet[pick % alphabet.size])) catch _ { return }
  expect depfile.rules.all(rule => not rule.targets.is_empty() and not rule.inputs.has(""))
}
