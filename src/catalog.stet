// Gathers a build's rules, from lists or from make's database, and joins them with what's on the
// disk to make a project.
part loose_links, ordering

import graph { Graph }
import ./depfile { Depfile }
import ./disk { Sighting }
import ./project { Circular, File, Id, OwnFolder, Project, Role }
import ./recipes { Recipe }
import ./times

// All that the rules say about one name. Its numbers are positions in the catalog.
pub data Entry {
  name: Text,
  role: Role = :source,
  recipe: Recipe = :unstated,
  inputs: List<Size> = [],
  order_only: List<Size> = [],
  is_listed: Bool = true,
}

pub type Catalog { entries: List<Entry>, positions: Map<Text, Size> }

pub fn Catalog.new() -> Catalog { Catalog { entries: [], positions: Map() } }

pub fn Catalog.of(take entries: List<Entry>) -> Catalog {
  var positions = Map<Text, Size>()
  for position, entry in entries { positions[entry.name] = position }
  Catalog { entries, positions }
}

pub fn Catalog.names(self) -> List<Text> { @entries.map(entry => entry.name) }

pub fn Catalog.has_outputs(self) -> Bool { @entries.any(entry => entry.role is :output) }

pub fn Catalog.add(edit self, list: Depfile) {
  for rule in list.rules {
    targets = @number(rule.targets)
    inputs = @number(rule.inputs)
    order_only = @number(rule.order_only)
    is_empty = inputs.is_empty() and order_only.is_empty() and rule.recipe is not :command
    for target in targets {
      edit entry = @entries[target]
      entry.inputs.extend(inputs)
      entry.order_only.extend(order_only)
      entry.recipe = entry.recipe.plus(rule.recipe)
      if entry.role is :source | :placeholder {
        entry.role = if is_empty { :placeholder } else { :output }
      }
    }
  }

  phony = @number(list.phony)
  for target in phony { @entries[target].role = :phony }
}

fn Catalog.number(edit self, names: [Text]) -> List<Size> {
  var numbers = List<Size>()
  for name in names {
    position = @positions.get_or_insert(name, @entries.size)
    if position == @entries.size { @entries.push(Entry { name }) }
    numbers.push(position)
  }

  numbers
}

// `sightings` has an item for each of `names()`.
pub fn Catalog.project(take self, take sightings: List<Sighting>) -> Project {
  require sightings.size == @entries.size

  listed = @entries.size
  links = @add_link_targets(edit sightings)
  var chosen = @chosen_names(sightings), entries = @joined(chosen)
  follow_links(edit entries, edit chosen, sightings, links)

  numbering = Numbering(entries, chosen, listed)
  ids = numbering.ids
  var made = Project { files: [], own_folders: own_folders(entries, sightings, chosen, ids) }
  for position, entry in @entries[..listed] { made.ids[entry.name] = ids[position] }
  for position in numbering.positions {
    add_file(edit made, entries[position], sightings[position], ids)
  }

  places = numbering.positions.map(position => sightings[position].place[..])
  recognize_links(edit made.files, places)
  made
}

// Gives its role to each output that's a symbolic link to one of its inputs. `places` says where
// each file's name leads.
fn recognize_links(edit files: [File], places: [Str]) {
  for id in 0..files.size {
    if files[id].role is not :output or files[id].leads_to is none { continue }

    inputs = files[id].inputs + files[id].order_only
    target = inputs.first_where(input => places[input] == places[id]) else continue
    if files[target].role is :phony { continue }

    // Even an order-only target's time shows through the link. And they have one status, even if
    // the file changed between looks.
    files[id].role = :link(target)
    files[id].inputs.push_unique(target)
    files[id].status = files[target].status
  }
}

// Moves the rules of each name to the one that's chosen for its file. It leaves out an input
// that's another name for that same file.
fn Catalog.joined(self, chosen: [Int]) -> List<Entry> {
  var joined =
    @entries.map(entry => Entry { name: entry.name, role: entry.role, is_listed: entry.is_listed })
  for position, entry in @entries {
    file = chosen[position]
    edit whole = joined[file]
    whole.recipe = whole.recipe.plus(entry.recipe)
    whole.inputs.append(entry.inputs.filter(input => input == position or chosen[input] != file))
    whole.order_only.append(
      entry.order_only.filter(input => input == position or chosen[input] != file)
    )
  }

  joined
}

// Finds each folder that an output in it depends on, with the first such output in the catalog.
fn own_folders(
  entries: [Entry],
  sightings: [Sighting],
  chosen: [Int],
  ids: [Id],
) -> List<OwnFolder> {
  var found = Map<Text, OwnFolder>()
  for output in chosen {
    if entries[output].role is not :output { continue }

    place = sightings[output].folder() else continue
    folder = entries[output].inputs.first_where(input => {
      seen = sightings[input]
      (seen.is_folder or seen.status is none)
        and seen.place == place
        and entries[input].is_listed
        and entries[input].role is not :phony
    }) else continue

    _ = found.get_or_insert(place, OwnFolder { folder: ids[folder], output: ids[output] })
  }

  found.values()
}

// For each name, returns the position of the name that stands for its file. Through links and `..`
// a file can have many names. Joining them makes it one root, and carries its trouble to the users
// of each. An output that's a link stays apart from its target, since it has a recipe of its own.
fn Catalog.chosen_names(self, sightings: [Sighting]) -> List<Int> {
  var outputs = Map<(Text, Bool), Int>()
  for position, sighting in sightings {
    if @entries[position].role is :output {
      _ = outputs.get_or_insert((sighting.own_place(), sighting.status is none), position)
    }
  }

  var sources = Map<(Text, Role?), Int>(), chosen = List<Int>()
  for position, sighting in sightings {
    role = @entries[position].role
    is_missing = sighting.status is none

    // A missing file's empty rule only excuses the name that it's written for.
    role_if_missing = if is_missing { some(role) } else { none }
    chosen.push(match role {
      :phony => position
      :output | :link(_) => outputs[(sighting.own_place(), is_missing)]
      :source | :placeholder => outputs.get((sighting.place, is_missing))
        else sighting.by_way_of.filter_map(link => outputs.get((link, is_missing))).last()
        else sources.get_or_insert((sighting.place, role_if_missing), position)
    })
  }

  chosen
}
