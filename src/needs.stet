// The files that make's goals need, and the project that they make with what's on the disk.
import ./build
import ./catalog { Catalog, Entry }
import ./disk { Sighting }
import ./intermediates
import ./project { Project, Role }
import ./recipes { Recipe }
import ./times { Time }
import ./vpath { SearchPaths }

// What make's rules have to say about a file.
pub type Ruling =
  | target    // Some rule has it as a target, with or without a recipe.
  | no_rule   // None does, so any recipe that it has is .DEFAULT's.
  | baseless  // Only one of make's own rules does, and that has nothing to make it from.

// Its numbers are positions among the needed files.
pub data Need {
  name: Text,
  ruling: Ruling = :target,
  recipe: Recipe = :unstated,
  inputs: List<Size> = [],
  order_only: List<Size> = [],
  is_goal: Bool = false,  // Make takes each makefile as a goal too.
  is_phony: Bool = false,
  is_intermediate: Bool = false,
  was_found: Bool = false,  // Make found the file, perhaps through VPATH.
  is_ahead: Bool = false,   // Where it was found, it's dated in the future.
}

// Whether this is really a source, whatever rule make has given it.
pub fn Need.is_source(self, exists: Bool) -> Bool {
  not @is_phony and match @ruling {
    // Without a recipe, a target that exists never changes.
    :target => @recipe is :unstated and exists
    // Make gives .DEFAULT's recipe to every source. Nobody must be told to remove one for its date.
    :no_rule => @recipe is :unstated or @is_ahead
    :baseless => true
  }
}

pub data Needs { goals: List<Text>, files: List<Need>, search_paths: SearchPaths }

// A file that's only there through VPATH, and what was seen under its own name.
data Displaced { id: Size, name: Text, sighting: Sighting }

pub type Examined { files: List<Need>, sightings: List<Sighting>, displaced: List<Displaced> }

// Make mostly prints the name under which it found a file. But it doesn't if it would remake the
// file, or if -q made it give up on one of the file's inputs. So those are looked for again.
pub fn Needs.examine(self, folder: Path) -> Examined {
  var files = copy @files, displaced = List<Displaced>()
  var sightings = disk.examine(folder, files.map(need => need.name))
  for id, edit need in files {
    if sightings[id].status is not none or not need.was_found or need.is_phony { continue }

    for place in @search_paths.places(need.name) {
      sighting = disk.examine(folder, [place])[0]
      if sighting.status is none { continue }

      name = replace(edit need.name, place)
      displaced.push(Displaced { id, name, sighting: replace(edit sightings[id], sighting) })
      break
    }
  }

  Examined { files, sightings, displaced }
}

pub fn Examined.project(take self, now: Time) -> Project {
  for id, sighting in @sightings {
    @files[id].is_ahead = sighting.status?.modified is some(date) and date > now
  }

  // A file that's remade counts as missing, and so may write a target that seemed never to appear.
  // That target's users are judged again.
  Remade { surely, in_doubt } = @remade(@displaced.take(), now)
  @move_home(surely)
  again = @remade(in_doubt, now)
  @move_home(again.surely + again.in_doubt)
  to_project(@files, take @sightings)
}

// The displaced files that the next build remakes.
data Remade {
  surely: List<Displaced> = [],
  in_doubt: List<Displaced> = [],  // These are remade for an output that seems never to appear.
}

fn Examined.remade(self, take displaced: List<Displaced>, now: Time) -> Remade {
  if displaced.is_empty() { return Remade {} }

  as_found = to_project(@files, @sightings)
  steps = build.predict(as_found.files, as_found.files.map(file => file.modified()), now)
  var remade = Remade {}
  for each in take displaced {
    :rebuilt_for(input) = steps[as_found.ids[@files[each.id].name]].action else continue
    if build.never_appears(as_found.files[input], steps[input]) {
      remade.in_doubt.push(each)
    } else {
      remade.surely.push(each)
    }
  }

  remade
}

// Make remakes a file in the build's own folder, wherever it found the old one.
fn Examined.move_home(edit self, take remade: List<Displaced>) {
  for each in take remade {
    @files[each.id].name = each.name
    @sightings[each.id] = each.sighting
  }
}

// `sightings` has an item for each of the files.
fn to_project(files: [Need], take sightings: List<Sighting>) -> Project {
  require sightings.size == files.size

  exists = sightings.map(sighting => sighting.status is not none)
  is_passed = intermediates.passed_over(files, exists)
  var positions = List<Size>(), count: Size = 0
  for id in 0..files.size {
    positions.push(count)
    if not is_passed[id] { count += 1 }
  }

  var entries = List<Entry>(), kept = List<Sighting>()
  for id, sighting in take sightings {
    if is_passed[id] { continue }

    (inputs, order_only) = intermediates.inputs_past(files, is_passed, id)
    need = Need {
      ..files[id],
      inputs: inputs.map(input => positions[input]),
      order_only: order_only.map(input => positions[input]),
    }

    entries.push(entry_of(need, exists[id]))
    kept.push(sighting)
  }

  Catalog.of(entries).project(kept)
}

// Unlike a list, a database shows for sure that a target has no recipe.
fn entry_of(need: Need, exists: Bool) -> Entry {
  // Without a recipe, a file that exists is no output, and one that's missing is never written.
  claim if need.recipe is :unstated and not need.is_phony {
    if exists {
      result.role is :source and result.inputs.is_empty()
    } else {
      result.recipe is :idle
    }
  }

  // A source in disguise is a source, whatever its recipe. Any other file with a command is an
  // output.
  claim if is_disguised_source(need) { result.role is :source }
  claim if need.recipe is :command and not need.is_phony and not is_disguised_source(need) {
    result.role is :output
  }

  // No dependency is lost or invented, and only those of a source that exists become order-only.
  claim result.inputs + result.order_only == need.inputs + need.order_only
  claim if (need.recipe is not :unstated and not is_disguised_source(need))
      or need.is_phony
      or not exists {
    result.inputs == need.inputs
  }

  Need { name, inputs, order_only, .. } = need
  if need.is_source(exists) {
    if exists {
      return Entry { name, role: :source, order_only: inputs + order_only }
    }

    return Entry { name, role: :source, recipe: :idle, inputs, order_only }
  }

  role: Role = if need.is_phony {
    :phony
  } else if need.recipe is not :command and inputs.is_empty() and order_only.is_empty() {
    :placeholder
  } else {
    :output
  }

  Entry { name, role, recipe: need.recipe.plus(:idle), inputs, order_only }
}

// A file that only has a baseless rule, or is dated ahead and has no rule but .DEFAULT.
pub spec fn is_disguised_source(need: Need) -> Bool {
  not need.is_phony and (need.ruling is :baseless or (need.ruling is :no_rule and need.is_ahead))
}
