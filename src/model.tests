// Checks the survey against the model of make, as its clock goes past each future date.
import ./findings { Finding }
import ./machine { Machine, for_random_projects }
import ./project { File, Id, Project }
import ./samples { at, now }
import ./survey { Effect, Survey }
import ./times { Time }

fn for_projects(seed: u32, check: fn(List<File>, Survey)) {
  for_random_projects(seed, files => check(files, Survey(Project { files }, now)))
}

fn Survey.about(self, effects: [Effect]) -> List<Finding> {
  @sections.filter(section => effects.has(section.effect)).flat_map(section => section.findings)
}

fn ids(found: [Finding]) -> Set<Id> { Set.of(found.map(finding => finding.file)) }

fn outputs(files: [File]) -> Set<Id> {
  var found = Set<Id>()
  for id, each in files {
    if each.is_output() { found.add(id) }
  }

  found
}

fn Finding.holds_at(self, time: Time) -> Bool {
  if @root.expiry is :at(end) { time < end } else { true }
}

test "the coming builds rebuild just what's predicted" (seed: u32) {
  for_projects(seed, (files, found) => {
    var model = Machine(files)
    repeating = ids(found.about([:repeating]))
    once = ids(found.about([:needless])).union(Set.of(found.routine.map(((id, _)) => id)))
    expect model.make().difference(repeating) == once
    expect model.make() == repeating
    expect model.make() == repeating
  })
}

test "repeats start and stop just when they're said to" (seed: u32) {
  for_projects(seed, (files, found) => {
    var model = Machine(files)
    for time in [at(1), at(9), at(10) + 200, at(11), at(19), at(21), at(29), at(31), at(9999)] {
      model.clock = time
      for _ in 0..2 { _ = model.make() }
      started = found.about([:repeating]) + found.about([:repeating_later])
        .filter(each => files[each.file].modified() is some(date) and date < time)
      expect model.make() == ids(started.filter(each => each.holds_at(time)))
    }
  })
}

test "an output is stale only if it's reported, and not after its expiry" (seed: u32) {
  for_projects(seed, (files, found) => {
    var model = Machine(files)
    for time in [now, at(11), at(21), at(31)] {
      model.clock = time
      _ = model.make()
      reported = ids(found.about([:stale, :blocked]).filter(each => each.holds_at(time)))
      for id, each in files {
        if each.is_output() and model.is_stale(id) { expect reported.has(id) }
      }
    }
  })
}

test "an output that's reported as stale really is, after the next build" (seed: u32) {
  for_projects(seed, (files, found) => {
    var model = Machine(files)
    _ = model.make()
    expect ids(found.about([:stale])).keys().all(id => model.is_stale(id))
  })
}

test "just the outputs that make fails on are reported as blocked" (seed: u32) {
  for_projects(seed, (files, found) => {
    var model = Machine(files)
    _ = model.make()
    expect ids(found.about([:blocked])).intersection(outputs(files))
      == model.failed.intersection(outputs(files))
  })
}

// The last moment at which a file with this date can really have been written.
fn latest_moment(date: Time) -> Time {
  if date % times.second == 0 { date + times.second - 1 } else { date }
}

test "a tie is reported just where an input may be later than an output that's left alone" (
  seed: u32,
) {
  for_projects(seed, (files, found) => {
    var model = Machine(files), doubtful = Set<Id>()
    ran = model.make()
    for id, each in files {
      is_left_alone = each.role is :output and not ran.has(id) and not model.failed.has(id)
      has_tie = each.modified() is some(own)
        and each.inputs.any(
          input => files[input].modified() is some(date) and date <= own <= latest_moment(date)
        )
      if (is_left_alone and has_tie) or each.inputs.any(input => doubtful.has(input)) {
        doubtful.add(id)
      }
    }

    expect ids(found.about([:tied])).intersection(outputs(files))
      == doubtful.intersection(outputs(files))
  })
}

test "a rebuild is called needless just if exact times could have spared it" (seed: u32) {
  for_projects(seed, (files, found) => {
    var model = Machine(files), spared = Set<Id>()
    ran = model.make()
    once = ran.difference(model.make())
    for id, each in files {
      own = each.modified() else continue
      is_needed = each.inputs.any(input => {
        target = model.follow(input)
        if ran.has(target) and ran.has(input) {
          own <= now and not spared.has(input)
        } else {
          files[input].modified() is some(date) and date > latest_moment(own)
        }
      })

      if once.has(id) and not is_needed { spared.add(id) }
    }

    expect ids(found.about([:needless])) == spared
  })
}

test "an edit is only ever hidden where and while the survey warns of it" (seed: u32) {
  for_projects(seed, (files, found) => {
    for time in [now, at(11), at(21), at(31)] {
      var model = Machine(files)
      model.clock = time
      for id, each in files {
        if each.role is :source { model.write(id) }
      }

      _ = model.make()
      warned = ids(found.about([:hiding]).filter(each => each.holds_at(time)))
      for id, each in files {
        if each.is_output() and model.is_stale(id) { expect warned.has(id) }
      }
    }
  })
}

test "each finding's root is named, and is said to last at least as long" (seed: u32) {
  for_projects(seed, (_, found) => {
    for finding in found.about(Effect.all) {
      expect found.roots.any(
        root => root.file == finding.root.file
          and (if root.expiry is :at(end) { not finding.holds_at(end) } else { true })
      )
    }
  })
}
