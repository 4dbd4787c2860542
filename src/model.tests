// Checks the survey against a plain model of make, which really runs build after build as its clock
// goes past each future date. The model calls nothing of the survey's.
import random
import ./findings { Finding }
import ./project { File, Id, Project, Role }
import ./samples { at, file, now }
import ./survey { Effect, Survey }
import ./times { Time }

type Machine {
  files: List<File>,
  dates: List<Time?>,
  clock: Time = now,
  has_missed_change: List<Bool>,  // An input was written, and the file hasn't been made since.
}

fn Machine.new(files: [File]) -> Machine {
  Machine {
    files,
    dates: files.map(each => each.status?.modified),
    has_missed_change: files.map(_ => false),
  }
}

fn Machine.stat(self, id: Id) -> Time? {
  match @files[id].role {
    :link(target) => @stat(target)
    :phony => none
    else => @dates[id]
  }
}

fn Machine.write(edit self, id: Id) {
  @clock += 1
  @dates[id] = @clock
  @has_missed_change[id] = false
  for user in 0..@files.size {
    if @files[user].role is :output and @files[user].inputs.has(id) {
      @has_missed_change[user] = true
    }
  }
}

// Runs `make -k`, and returns the files whose recipes ran.
fn Machine.make(edit self) -> Set<Id> {
  var ran = Set<Id>(), failed = Set<Id>(), seen = List.filled_by(@files.size, id => @stat(id))
  for id, each in copy @files {
    if (each.role is :source and seen[id] is none) or each.inputs.any(input => failed.has(input)) {
      failed.add(id)
    } else if each.role is :output | :link(_) {
      if seen[id] is some(own)
          and each.inputs.all(input => seen[input] is some(date) and date <= own) {
        continue
      }

      if each.role is :output { @write(id) }
      seen[id] = @stat(id)
      ran.add(id)
    }
  }

  ran
}

fn Machine.is_stale(self, id: Id) -> Bool {
  @has_missed_change[id] or @files[id].inputs.any(input => @is_stale(input))
}

const dates: List<Time?> = [
  none,
  at(-30),
  at(-20),
  at(-20) + 5,
  at(-10),
  now,
  at(10),
  at(20),
  at(30),
]

const roles: List<Role> = [
  :output,
  :output,
  :output,
  :output,
  :output,
  :source,
  :source,
  :placeholder,
  :phony,
]

fn random_project(edit rng: random.Rng) -> List<File> {
  var files = List<File>()
  for id in 0..2 + rng.below(7) {
    var role = roles[rng.below(roles.size)]
    var date = dates[rng.below(dates.size)]
    var inputs = List<Id>()
    for input in 0..id {
      if role is :output | :phony and rng.below(5) < 2 { inputs.push(input) }
    }

    if role is :output
        and rng.below(4) == 0
        and rng.choice(inputs) is some(target)
        and can_link(files, inputs, target) {
      role = :link(target)
      date = files[target].modified()
    }

    files.push(file("f{id}", role, date, inputs))
  }

  files
}

// The survey can't know the order within a build, and takes a link's target to be built after the
// link's other inputs (NOTES.md). The model builds in the order of the ids.
fn can_link(files: [File], inputs: [Id], target: Id) -> Bool {
  rivals = inputs.filter(input => input != target and files[input].is_output())
  match files[target].role {
    :phony => false
    :output => rivals.all(input => input < target)
    :link(_) => rivals.is_empty()
    :source | :placeholder => true
  }
}

fn for_projects(seed: u32, check: fn(List<File>, Survey)) {
  var rng = random.new(seed)
  for _ in 0..200 {
    files = random_project(edit rng)
    check(files, Survey(Project { files }, now))
  }
}

fn Survey.about(self, effects: [Effect]) -> List<Finding> {
  @sections.filter(section => effects.has(section.effect)).flat_map(section => section.findings)
}

fn ids(found: [Finding]) -> Set<Id> { Set.of(found.map(finding => finding.file)) }

fn Finding.holds_at(self, time: Time) -> Bool {
  if @root.expiry is :at(end) { time < end } else { true }
}

test "the coming builds rebuild just what's predicted" (seed: u32) {
  for_projects(seed, (files, found) => {
    var machine = Machine(files)
    repeating = ids(found.about([:repeating]))
    once = ids(found.about([:needless])).union(Set.of(found.routine.map(((id, _)) => id)))
    expect machine.make().difference(repeating) == once
    expect machine.make() == repeating
    expect machine.make() == repeating
  })
}

test "repeats start and stop just when they're said to" (seed: u32) {
  for_projects(seed, (files, found) => {
    var machine = Machine(files)
    for time in [at(1), at(9), at(11), at(19), at(21), at(29), at(31), at(9999)] {
      machine.clock = time
      for _ in 0..2 { _ = machine.make() }
      started = found.about([:repeating]) + found.about([:repeating_later])
        .filter(each => files[each.file].modified() is some(date) and date < time)
      expect machine.make() == ids(started.filter(each => each.holds_at(time)))
    }
  })
}

test "an output is stale only if it's reported, and not after its expiry" (seed: u32) {
  for_projects(seed, (files, found) => {
    var machine = Machine(files)
    for time in [now, at(11), at(21), at(31)] {
      machine.clock = time
      _ = machine.make()
      reported = ids(found.about([:stale, :blocked]).filter(each => each.holds_at(time)))
      for id, each in files {
        if each.is_output() and machine.is_stale(id) { expect reported.has(id) }
      }
    }
  })
}

test "an edit is only ever hidden where and while the survey warns of it" (seed: u32) {
  for_projects(seed, (files, found) => {
    for time in [now, at(11), at(21), at(31)] {
      var machine = Machine(files)
      machine.clock = time
      for id, each in files {
        if each.role is :source { machine.write(id) }
      }

      _ = machine.make()
      warned = ids(found.about([:hiding]).filter(each => each.holds_at(time)))
      for id, each in files {
        if each.is_output() and machine.is_stale(id) { expect warned.has(id) }
      }
    }
  })
}

test "each finding's root is named, and is said to last at least as long" (seed: u32) {
  for_projects(seed, (_, found) => {
    for finding in found.about(Effect.all) {
      expect found.roots.any(
        root => root.file == finding.root.file
          and (if root.expiry is :at(end) { not finding.holds_at(end) } else { true })
      )
    }
  })
}
