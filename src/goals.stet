// Picks out of make's database the files that its goals need, or says why they can't all be known.
part lookup

import ./database { Database, Entry }
import ./depfile
import ./needs { Need, Needs }
import ./vpath { SearchPaths }

pub type Problem =
  | no_goal
  | goals_lost
  | unreached(Text)
  | double_colon(Text)
  | spaced(Text)
  | archive_member(Text)
  | low_resolution(Text)
  | repeated(Text)

pub fn Problem.message(self) -> Text {
  match self {
    :no_goal => "the database has no goal"
    :goals_lost =>
      "MAKECMDGOALS wasn't left as make set it, so the database doesn't show make's goals"
    :unreached(name) =>
      "make stopped before it reached {name}. Run it with -k, as in `LC_ALL=C make -pqk`"
    :double_colon(name) => "{name} has a :: rule, which isn't supported"
    :spaced(name) => "\"{name}\" has a space in its name, which isn't supported"
    :archive_member(name) => "{name} is an archive member, which isn't supported"
    :low_resolution(name) => "{name} is a .LOW_RESOLUTION_TIME file, which isn't supported"
    :repeated(name) => "the database has more than one entry for {name}"
  }
}

pub fn needed(printed: Database) -> Needs {
  index = Index(printed)
  goals = goals_of(printed)
  index.check_spaces(goals.map(goal => goal[..]))

  var walk = Walk { numbers: List.filled(printed.entries.size, none) }
  for goal in goals { walk.start(index, index.find_by_either_name(goal, :goal)) }

  makefiles = listed_makefiles(index, printed.value("MAKEFILE_LIST"))
  for makefile in makefiles { walk.start(index, makefile) }

  missing = missing_makefiles(index, walk)
  for makefile in missing {
    if not printed.entries[makefile].also_makes.any(name => walk.has(index, name)) {
      walk.start(index, makefile)
    }
  }

  Needs { goals, files: walk.finish(), search_paths: printed.search_paths }
}

fn goals_of(printed: Database) -> List<Text> {
  if not printed.has_own_goals() { fail Problem.goals_lost }

  for variable in ["MAKECMDGOALS", ".DEFAULT_GOAL"] {
    value = printed.value(variable)
    goals: List<Text> = value.words().map(word => depfile.without_dot_slash(word).utf8_lossy())
    if not goals.is_empty() { return goals }
  }

  fail Problem.no_goal
}

// Those of the makefiles that were read that have a command to remake them, in order.
fn listed_makefiles(index: Index, list: Str) -> List<Size> {
  for entry in index.entries {
    if entry.recipe is :command and entry.name.has(' ') and " {list} ".contains(" {entry.name} ") {
      fail Problem.spaced(entry.name)
    }
  }

  var found = List<Size>()
  for name in list.words() {
    position = index.positions.get(name) else index.double_colon_rule(name) else continue
    if index.entries[position].recipe is :command { found.push(index.find(name)) }
  }

  found
}

// MAKEFILE_LIST leaves out a makefile that's missing. But make only looks at a file for the sake of
// a goal, a makefile or another file that needs it, and -q doesn't apply to a makefile.
fn missing_makefiles(index: Index, walk: Walk) -> List<Size> {
  var inputs = Set<Str>(), tried = List<Size>()
  for position, entry in index.entries {
    if walk.numbers[position] is not none or not is_looked_at(entry) { continue }

    inputs.extend(entry.inputs.split(' ').list())
    if entry.is_updated
        and not entry.is_put_off
        and entry.seen is :missing
        and entry.recipe is :command {
      tried.push(position)
    }
  }

  tried.filter(position => not inputs.has(index.entries[position].name))
}

// Whether make has got as far as choosing a rule for a file. It never finishes with an intermediate
// file that it doesn't miss. A phony target is called missing from the start.
fn is_looked_at(entry: Entry) -> Bool {
  entry.is_updated
    or (not entry.is_phony
      and entry.seen is not :unchecked
      and (entry.is_searched or entry.recipe is not :unstated))
}

// This is make's own test, by which a(b) is one, but (b) and a() aren't.
fn is_archive_member(name: Str) -> Bool {
  name.ends_with(")") and name.find('(') is some(open) and 0 < open < name.size - 2
}

// A needed file, whose inputs are still positions in the database.
fn Index.need(self, position: Size) -> Need {
  entry = @entries[position]
  @check_usable(entry)
  if @is_made_from_nothing(entry) {
    return Need { name: entry.name, ruling: :baseless, was_found: entry.seen is :found }
  }

  (inputs, order_only) = @shared_inputs(position)
  Need {
    name: entry.name,
    recipe: @entries[@maker(entry) else position].recipe,
    inputs,
    order_only,
    ruling: if entry.is_target { :target } else { :no_rule },
    is_phony: entry.is_phony,
    is_intermediate: entry.is_intermediate,
    was_found: entry.seen is :found,
  }
}

// Refuses a needed file that the survey can't be sure of.
fn Index.check_usable(self, entry: Entry) {
  if entry.name.has(' ') { fail Problem.spaced(entry.name) }
  if is_archive_member(entry.name) { fail Problem.archive_member(entry.name) }
  if @low_resolution.has(entry.name) { fail Problem.low_resolution(entry.name) }
  if @repeated.has(entry.name) { fail Problem.repeated(entry.name) }
  if not @is_reached(entry) { fail Problem.unreached(entry.name) }
}

// Make was at work on a phony target if it stopped in one of its inputs.
fn Index.is_reached(self, entry: Entry) -> Bool {
  is_looked_at(entry)
    or (entry.is_phony
      and entry.inputs.split(' ')
        .any(name => @positions.get(name) is some(input) and not @entries[input].is_updated))
}

// Make's own rules offer to make a source from its user, as logo.bin from logo.bin.o, and make then
// drops that input as a circle. It may have thought up intermediate files on the way.
fn Index.is_made_from_nothing(self, entry: Entry) -> Bool {
  if not entry.is_built_in { return false }

  var inputs = entry.inputs, passed = Set<Size>()
  while @positions.get(inputs) is some(only) and not passed.has(only) {
    between = @entries[only]
    if not between.is_built_in or not between.is_intermediate or between.seen is :found { break }

    passed.add(only)
    inputs = between.inputs
  }

  inputs == ""
}

// The other target whose recipe makes this one, if it has none of its own. Once it has run a
// pattern's recipe, make takes the other targets as done, and gives them no rule.
fn Index.maker(self, entry: Entry) -> Size? {
  if entry.recipe is :unstated { @makers.get(entry.name) } else { none }
}

// A target's ordinary and order-only inputs. Make sets it against those of all the others that its
// recipe makes too.
fn Index.shared_inputs(self, position: Size) -> (List<Size>, List<Size>) {
  entry = @entries[position]
  maker = @maker(entry)
  is_shared = entry.is_updated and (maker is not none or not entry.also_makes.is_empty())
  if not is_shared { return @inputs(entry) }

  (own, own_order_only) = @inputs(entry)
  var inputs = Set.of(own), order_only = Set.of(own_order_only)
  others = entry.also_makes.map(name => @find_by_either_name(name, :also_made))
  for other in others + [maker else position] {
    if @entries[other].inputs == entry.inputs { continue }

    (more, more_order_only) = @inputs(@entries[other])
    inputs.extend(more.filter(input => input != position))
    order_only.extend(more_order_only.filter(input => input != position))
  }

  (inputs.keys(), order_only.keys())
}

// The files that are needed so far, in the order that make reaches them.
data Walk {
  numbers: List<Size?>,  // each entry's place among the files, if it's needed
  files: List<Need> = [],
}

fn Walk.has(self, index: Index, name: Str) -> Bool {
  index.positions.get(name) is some(position) and @numbers[position] is not none
}

fn Walk.start(edit self, index: Index, goal: Size) {
  var pending: List<Size> = [goal]
  while pending.pop() is some(position) {
    if @numbers[position] is not none { continue }

    need = index.need(position)
    pending.append((need.inputs + need.order_only).reversed())
    @numbers[position] = @files.size
    @files.push(need)
  }

  @files[@number(goal)].is_goal = true
}

fn Walk.number(self, position: Size) -> Size {
  @numbers[position] else panic("the walk leaves out no input")
}

fn Walk.finish(self) -> List<Need> {
  @files.map(need => Need {
    ..need,
    inputs: need.inputs.map(input => @number(input)),
    order_only: need.order_only.map(input => @number(input)),
  })
}
