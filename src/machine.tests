// A plain model of make, which really runs build after build, and random projects to run it on. It
// calls nothing of the survey's.
import random
import ./project { File, Id, Role }
import ./recipes { Recipe }
import ./samples { at, file, now }
import ./times { Time }

pub data Machine {
  files: List<File>,
  dates: List<Time?>,
  changed: List<Time>,
  clock: Time = now,
  has_missed_change: List<Bool>,  // An input was written, and the file hasn't been made since.
  failed: Set<Id> = Set(),        // what the last build couldn't make
  unwritten: Set<Id> = Set(),     // the missing outputs that no recipe has turned out to write
}

pub fn Machine.new(files: [File]) -> Machine {
  Machine {
    files,
    dates: files.map(each => each.status?.modified),
    changed: files.map(each => each.status?.changed else 0),
    has_missed_change: files.map(_ => false),
  }
}

// The file that a name leads to.
pub fn Machine.follow(self, id: Id) -> Id {
  if @files[id].role is :link(target) { @follow(target) } else { id }
}

pub fn Machine.stat(self, id: Id) -> Time? {
  if @files[id].role is :phony { none } else { @dates[@follow(id)] }
}

pub fn Machine.write(edit self, id: Id) {
  @clock += 1
  @dates[id] = @clock
  @changed[id] = @clock
  @has_missed_change[id] = false
  for user in 0..@files.size {
    if @files[user].role is :output and @files[user].inputs.any(input => @follow(input) == id) {
      @has_missed_change[user] = true
    }
  }
}

// Runs `make -k`, and returns the files whose recipes ran.
pub fn Machine.make(edit self) -> Set<Id> {
  var ran = Set<Id>(), seen = List.filled_by(@files.size, id => @stat(id))
  was_missing = seen.map(date => date is none)
  @failed = Set()
  for id, each in copy @files {
    if (each.role is :source and seen[id] is none)
        or (each.inputs + each.order_only).any(input => @failed.has(input)) {
      @failed.add(id)
    } else if each.role is :output | :link(_) {
      if seen[id] is some(own)
          and each.inputs.all(input => seen[input] is some(date) and date <= own) {
        continue
      }

      if seen[id] is none and @is_unwritten(id, ran, was_missing) {
        @unwritten.add(id)
        @has_missed_change[id] = false  // There's no file to be out of date.
        continue
      }

      if each.role is :output { @write(id) }
      seen[id] = @stat(id)
      ran.add(id)
    }
  }

  ran
}

// A target whose own recipe does nothing is written in the first build or never. That takes a
// missing input whose recipe runs, or a phony one that has a command and isn't order-only.
fn Machine.is_unwritten(self, id: Id, ran: Set<Id>, was_missing: [Bool]) -> Bool {
  target = @files[id]
  has_writer = (target.inputs + target.order_only).any(
    input => ran.has(input) and was_missing[input]
  ) or target.inputs.any(input => (@files[input].role, @files[input].recipe) == (:phony, :command))
  @unwritten.has(id) or (target.role is :output and target.recipe is :idle and not has_writer)
}

pub fn Machine.is_stale(self, id: Id) -> Bool {
  @has_missed_change[id] or @files[id].inputs.any(input => @is_stale(input))
}

const dates: List<Time?> = [
  none,
  at(-30),
  at(-20),
  at(-20) + 5,
  at(-20) + 7,
  at(-10),
  now,
  at(10),
  at(10) + 500,
  at(20),
  at(30),
]

const roles: List<Role> = [
  :output,
  :output,
  :output,
  :output,
  :output,
  :source,
  :source,
  :placeholder,
  :phony,
]

// Passes on many small projects, whose files are named f0, f1 and so on, in the folder /.
pub fn for_random_projects(seed: u32, count: Int = 200, check: fn(List<File>)) {
  var rng = random.new(seed)
  for _ in 0..count {
    var files = List<File>()
    for _ in 0..2 + rng.below(7) { files.push(random_file(edit rng, files)) }
    check(files)
  }
}

fn random_file(edit rng: random.Rng, earlier: [File]) -> File {
  var made = file("f{earlier.size}", roles[rng.below(roles.size)], dates[rng.below(dates.size)])
  if made.role is :source | :placeholder { return made }

  for input in 0..earlier.size {
    if rng.below(5) < 2 { made.inputs.push(input) }
    if rng.below(8) == 0 { made.order_only.push(input) }
  }

  made.recipe = Recipe.all[rng.below(Recipe.all.size)]
  if made.recipe is :idle and rng.below(3) == 0 { made.status = none }

  rng.shuffle(edit made.inputs)
  if made.role is :output
      and rng.below(4) == 0
      and rng.choice(made.inputs) is some(target)
      and can_link(earlier, made.inputs, target) {
    leads_to = earlier[target].leads_to else "/{earlier[target].name}"
    return File { ..made, role: :link(target), status: earlier[target].status, leads_to }
  }

  made
}

// The survey can't know the order within a build, and takes a link's target to be built after the
// link's other inputs (NOTES.md). The model builds in the order of the ids.
fn can_link(files: [File], inputs: [Id], target: Id) -> Bool {
  rivals = inputs.filter(input => input != target and files[input].is_output())
  match files[target].role {
    :phony => false
    :output => rivals.all(input => input < target)
    :link(_) => rivals.is_empty()
    :source | :placeholder => true
  }
}
