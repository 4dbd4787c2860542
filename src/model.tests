// Checks the survey against the model of make, as its clock goes past each future date.
import ./findings { Finding }
import ./machine { Machine, for_random_projects }
import ./project { File, Id, Project }
import ./samples { at, now }
import ./survey { Effect, Survey }
import ./times { Time }

fn for_projects(seed: u32, check: fn(List<File>, Survey)) {
  for_random_projects(seed, files => check(files, Survey(Project { files }, now)))
}

fn Survey.about(self, effects: [Effect]) -> List<Finding> {
  @sections.filter(section => effects.has(section.effect)).flat_map(section => section.findings)
}

fn ids(found: [Finding]) -> Set<Id> { Set.of(found.map(finding => finding.file)) }

fn Finding.holds_at(self, time: Time) -> Bool {
  if @root.expiry is :at(end) { time < end } else { true }
}

test "the coming builds rebuild just what's predicted" (seed: u32) {
  for_projects(seed, (files, found) => {
    var model = Machine(files)
    repeating = ids(found.about([:repeating]))
    once = ids(found.about([:needless])).union(Set.of(found.routine.map(((id, _)) => id)))
    expect model.make().difference(repeating) == once
    expect model.make() == repeating
    expect model.make() == repeating
  })
}

test "repeats start and stop just when they're said to" (seed: u32) {
  for_projects(seed, (files, found) => {
    var model = Machine(files)
    for time in [at(1), at(9), at(10) + 200, at(11), at(19), at(21), at(29), at(31), at(9999)] {
      model.clock = time
      for _ in 0..2 { _ = model.make() }
      started = found.about([:repeating]) + found.about([:repeating_later])
        .filter(each => files[each.file].modified() is some(date) and date < time)
      expect model.make() == ids(started.filter(each => each.holds_at(time)))
    }
  })
}

test "an output is stale only if it's reported, and not after its expiry" (seed: u32) {
  for_projects(seed, (files, found) => {
    var model = Machine(files)
    for time in [now, at(11), at(21), at(31)] {
      model.clock = time
      _ = model.make()
      reported = ids(found.about([:stale, :blocked]).filter(each => each.holds_at(time)))
      for id, each in files {
        if each.is_output() and model.is_stale(id) { expect reported.has(id) }
      }
    }
  })
}

test "an edit is only ever hidden where and while the survey warns of it" (seed: u32) {
  for_projects(seed, (files, found) => {
    for time in [now, at(11), at(21), at(31)] {
      var model = Machine(files)
      model.clock = time
      for id, each in files {
        if each.role is :source { model.write(id) }
      }

      _ = model.make()
      warned = ids(found.about([:hiding]).filter(each => each.holds_at(time)))
      for id, each in files {
        if each.is_output() and model.is_stale(id) { expect warned.has(id) }
      }
    }
  })
}

test "each finding's root is named, and is said to last at least as long" (seed: u32) {
  for_projects(seed, (_, found) => {
    for finding in found.about(Effect.all) {
      expect found.roots.any(
        root => root.file == finding.root.file
          and (if root.expiry is :at(end) { not finding.holds_at(end) } else { true })
      )
    }
  })
}
