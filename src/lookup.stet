// Finds the entries that the names in make's database stand for.
part of goals

// The database's entries, by name.
type Index {
  entries: [Entry],
  search_paths: SearchPaths,
  positions: Map<Str, Size> = Map(),
  repeated: Set<Str> = Set(),
  spaced: Map<Str, List<Size>> = Map(),  // those with a space in their names, by their first words
  makers: Map<Str, Size> = Map(),        // for a name, another target whose recipe makes it
  low_resolution: Set<Str> = Set(),
  keeps_going: Bool,
}

fn Index.new(printed: Database) -> Index {
  keeps_going = printed.printed_value("MAKEFLAGS").cut(' ').0.has('k')
  var index = Index { entries: printed.entries, search_paths: printed.search_paths, keeps_going }
  for position, entry in printed.entries {
    edit kept = index.positions.get_or_insert(entry.name, position)
    if kept != position and is_looked_at(entry) {
      if is_looked_at(printed.entries[kept]) { index.repeated.add(entry.name) }
      kept = position
    }

    if entry.name.cut(' ') is (first, some(_)) {
      index.spaced.get_or_insert(first, []).push(position)
    }

    for name in entry.also_makes { index.makers[name] = position }
    if entry.name == ".LOW_RESOLUTION_TIME" {
      index.low_resolution = Set.of(entry.inputs.split(' ').list())
    }
  }

  index
}

// Make prints a :: rule as `name:: inputs`, which reads as an entry for `name:`. A file's own name
// may end with a colon too, so entries are kept as they're printed.
fn Index.double_colon_rule(self, name: Str) -> Size? { @positions.get("{name}:") }

fn Index.has(self, name: Str) -> Bool {
  @positions.has(name) or @double_colon_rule(name) is not none
}

// The position of the entry with just this name, as an input or a makefile has. It fails if there's
// none, or if that's a :: rule.
fn Index.find(self, name: Str) -> Size {
  if @positions.get(name) is some(position) { return position }
  if @double_colon_rule(name) is not none { fail Problem.double_colon(name) }
  fail Problem.unreached(name)
}

type Mention = goal | also_made

// A file that make finds through VPATH has two names. Its entry only has one of them, but a goal,
// or another target of its recipe, may call it by either.
fn Index.find_by_either_name(self, name: Str, mention: Mention) -> Size {
  if @has(name) and not (mention is :goal and @is_leftover(name)) { return @find(name) }

  others = @search_paths.places(name) + @search_paths.names_for(name)
  @find(others.first_where(other => @has(other)) else name)
}

// A pattern that also makes a file that's been renamed leaves an empty entry under the old name.
fn Index.is_leftover(self, name: Str) -> Bool {
  @makers.has(name) and @positions.get(name) is some(own) and not is_looked_at(@entries[own])
}

// A name with a space looks like several, each of which may be a file too. But it can only be meant
// here if make looked at it, or might have stopped first.
fn Index.check_spaces(self, words: [Str]) {
  if @spaced.is_empty() { return }

  for at, word in words {
    for position in @spaced.get(word) else continue {
      entry = @entries[position]
      parts = entry.name.split(' ').list()
      is_possible =
        is_looked_at(entry) or not @keeps_going or not parts.all(each => @positions.has(each))
      if is_possible and words[at..].first_items(parts.size) == parts {
        fail Problem.spaced(entry.name)
      }
    }
  }
}

// The positions of the ordinary inputs that are printed for an entry, and of the order-only ones.
fn Index.inputs(self, entry: Entry) -> (List<Size>, List<Size>) {
  if entry.inputs == "" { return ([], []) }

  words = entry.inputs.split(' ').list()
  @check_spaces(words)
  bar = words.find("|") else return (words.map(word => @find(word)), [])
  (words[..bar].map(word => @find(word)), words[bar + 1..].map(word => @find(word)))
}
