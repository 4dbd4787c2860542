// Compares the projects that are made of random needs with a plain reading of the rule for
// intermediate files, which README.md gives.
import random
import ./project { Status }

// Each file only needs later ones. It's there if it has a status.
data Drawn { files: List<Need>, sightings: List<Sighting> }

fn draw(edit rng: random.Rng) -> Drawn {
  size = 2 + rng.below(7)
  var drawn = Drawn { files: [], sightings: [] }
  for id in 0..size {
    var need = Need {
      name: "f{id}",
      recipe: Recipe.all[min(rng.below(5), 2)],
      is_goal: id == 0 or rng.below(10) == 0,
      is_phony: rng.below(10) == 0,
      is_intermediate: rng.below(4) > 0,
    }

    for input in id + 1..size {
      if rng.below(3) == 0 { need.inputs.push(input) }
      if rng.below(6) == 0 { need.order_only.push(input) }
    }

    status = Status { modified: 0, changed: 0, identity: (0, id) }
    exists = rng.below(if id == 0 { 5 } else { 2 }) > 0
    drawn.sightings.push(Sighting {
      status: if exists { some(status) } else { none },
      place: "/f{id}",
    })

    drawn.files.push(need)
  }

  drawn
}

fn Drawn.exists(self, id: Size) -> Bool {
  @sightings[id].status is not none and not @files[id].is_phony
}

fn Drawn.is_passed_over(self, id: Size) -> Bool {
  file = @files[id]
  if @exists(id) or file.is_phony or file.is_goal { return false }
  if file.recipe is :unstated or not file.is_intermediate { return false }

  every user in 0..id {
    not (@files[user].inputs + @files[user].order_only).has(id)
      or @exists(user)
      or @is_passed_over(user)
  }
}

// Each input's name, and whether it's order-only.
fn Drawn.inputs(self, id: Size, is_order_only: Bool) -> Set<(Text, Bool)> {
  var found = Set<(Text, Bool)>()
  direct = @files[id].inputs.map(input => (input, is_order_only))
  for (input, is_only) in direct + @files[id].order_only.map(input => (input, true)) {
    if @is_passed_over(input) {
      found.add_all(@inputs(input, is_only))
    } else {
      found.add((@files[input].name, is_only))
    }
  }

  found
}

test "just the files that make doesn't miss are passed over, and their users take their inputs" (
  seed: u32,
) {
  var rng = random.new(seed)
  for _ in 0..50 {
    drawn = draw(edit rng)
    made = to_project(drawn.files, drawn.sightings)
    for id, need in drawn.files {
      expect made.ids.has(need.name) == not drawn.is_passed_over(id)
      file = made.files[made.ids.get(need.name) else continue]
      is_plain_file = need.recipe is :unstated and drawn.exists(id)
      inputs = file.inputs.map(input => (made.files[input].name, false))
      order_only = file.order_only.map(input => (made.files[input].name, true))
      expect Set.of(inputs + order_only) == drawn.inputs(id, is_order_only: is_plain_file)
      expect file.status == drawn.sightings[id].status
      if is_plain_file { expect not file.is_output() }
    }
  }
}
