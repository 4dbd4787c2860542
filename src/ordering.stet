// Puts a catalog's files in order, each after its inputs, and sets aside what would close a circle.
part of catalog

// Leads from a file's id in the project to its position in the catalog, and back.
data Numbering {
  positions: List<u32>,  // for each id, that of the name that's chosen for the file
  ids: List<Id>,         // for each position, that of the file that the name stands for
}

// The names after the first `listed` are links' targets, which no rule need mention. Those only
// become files of the project if they're now inputs.
fn Numbering.new(entries: [Entry], chosen: [Int], listed: Size) -> Numbering {
  dependencies = dependency_graph(entries, chosen)
  positions = dependencies.postorder(chosen[..listed])  // allow(slow-guard): It runs once.
  var own_ids = List.filled(entries.size, Id(0))
  for id, position in positions { own_ids[position] = id }
  Numbering { positions, ids: chosen.map(position => own_ids[position]) }
}

// Has an edge from each entry to the name that's chosen for each of its inputs.
fn dependency_graph(entries: [Entry], chosen: [Int]) -> Graph {
  Graph.of(entries, (edges, entry) => {
    for input in entry.inputs + entry.order_only { edges.add(chosen[input]) }
  })
}

// Adds the next file in order. An input that doesn't come before it closes a circle.
fn add_file(edit made: Project, entry: Entry, sighting: Sighting, ids: [Id]) {
  id = made.files.size
  (inputs, closing) = connect(id, entry.inputs, ids)
  (order_only, closing_order_only) = connect(id, entry.order_only, ids)
  for input in closing { made.circular.push(Circular { file: id, input }) }
  for input in closing_order_only {
    made.circular.push(Circular { file: id, input, is_order_only: true })
  }

  made.files.push(File {
    name: entry.name,
    role: entry.role,
    status: sighting.status,
    recipe: entry.recipe,
    inputs,
    order_only,
    leads_to: if sighting.is_link() { some(sighting.place) } else { none },
    is_listed: entry.is_listed,
  })
}

// Turns a file's inputs from positions in the catalog into ids. It leaves out repeats, and returns
// those that would close a circle apart from the rest.
fn connect(file: Id, inputs: [Size], ids: [Id]) -> (List<Id>, List<Id>) {
  var kept = List<Id>(), closing = List<Id>(), seen = Set<Id>()
  for input in inputs {
    id = ids[input]
    if seen.has(id) { continue }

    seen.add(id)
    if id < file { kept.push(id) } else { closing.push(id) }
  }

  (kept, closing)
}
