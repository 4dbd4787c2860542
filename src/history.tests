// Lives through a project's history on the model of make, and then surveys what's on its disk. The
// model knows what really happened, where the survey has only the times.
import ./findings { Finding }
import ./machine { Machine, for_random_projects }
import ./project { File, Id, Project, Status }
import ./report { Report }
import ./samples { at }
import ./survey { Survey }
import ./times { Time }

// Each number picks a file. An event that makes no sense for that file does nothing.
type Event = save(u8) | remove(u8) | chmod(u8) | build | wait | date_ahead
type Events = List<Event> where it.size <= 12

type History {
  model: Machine,
  skewed: Id,                   // the one output that may be dated ahead
  is_trace_lost: Bool = false,  // Its change time has moved on since it missed a change.
}

// Starts from a clean build of the project's graph, in which each file is a source or an output.
fn History.new(shape: [File]) -> History {
  files = shape.map(each => File {
    ..each,
    role: if each.inputs.is_empty() { :source } else { :output },
    status: none,
    recipe: :command,
    order_only: if each.inputs.is_empty() { [] } else { each.order_only },
  })

  var model = Machine(files)
  model.clock = at(-1000)
  for id, each in files {
    if each.role is :source { model.write(id) }
  }

  _ = model.make()
  History { model, skewed: files.size / 2 }
}

fn History.apply(edit self, event: Event) {
  count = @model.files.size
  match event {
    :save(pick) => if not @model.files[pick % count].is_output() { @model.write(pick % count) }
    :remove(pick) => if @model.files[pick % count].is_output() { @model.dates[pick % count] = none }
    :chmod(pick) => @change_status(pick % count)
    :build => _ = @model.make()
    :wait => @model.clock += 7 * times.second
    :date_ahead => if @model.files[@skewed].is_output() and @model.dates[@skewed] is not none {
      @change_status(@skewed)
      @model.dates[@skewed] = @model.clock + 10 * times.second
    }
  }

  if not @model.has_missed_change[@skewed] { @is_trace_lost = false }
}

fn History.change_status(edit self, id: Id) {
  @model.clock += 1
  @model.changed[id] = @model.clock
  if id == @skewed and @model.has_missed_change[id] { @is_trace_lost = true }
}

fn History.disk(self) -> List<File> {
  List.filled_by(@model.files.size, id => File {
    ..@model.files[id],
    status: @model.dates[id].map(modified => Status {
      modified,
      changed: @model.changed[id],
      identity: (1, id),
    }),
  })
}

fn History.survey(self) -> Survey { Survey(Project { files: @disk() }, @model.clock) }

// The outputs that are stale after each of the next few builds, however long they take to come.
fn History.stale_for_good(self) -> List<Id> {
  var model = copy @model
  for _ in 0..3 {
    _ = model.make()
    model.clock += 1000 * times.second
  }

  List.filled_by(model.files.size, id => Id(id)).filter(id => model.is_stale(id))
}

fn after_each_event(seed: u32, events: [Event], check: fn(History)) {
  for_random_projects(seed, count: 20, shape => {
    var history = History(shape)
    for event in events {
      history.apply(event)
      check(history)
    }
  })
}

fn Survey.stale(self) -> List<Finding> {
  @sections.filter(section => section.effect is :stale).flat_map(section => section.findings)
}

test "a build with a true clock is never accused" (seed: u32, events: Events) {
  after_each_event(seed, events.filter(event => event is not :date_ahead), history => {
    expect history.survey().roots.is_empty()
  })
}

test "a hidden edit is found until its trace is lost, and is never made up" (
  seed: u32,
  before: Events,
  after: Events,
) {
  after_each_event(seed, before + [:date_ahead] + after, history => {
    found = history.survey().stale()
    stale = history.stale_for_good()
    expect found.all(finding => stale.has(finding.file) and finding.root.expiry is :permanent)
    if not history.is_trace_lost { expect found.map(finding => finding.file) == stale }
  })
}

test "a future output that has hidden an edit is never simply said to expire" (
  seed: u32,
  before: Events,
  after: Events,
) {
  after_each_event(seed, before + [:date_ahead] + after, history => {
    now = history.model.clock
    is_ahead = history.model.dates[history.skewed] is some(date) and date > now
    if not is_ahead or history.stale_for_good().is_empty() { return }

    made = Project { files: history.disk() }
    summary = Report(made, now).summary(history.survey(), names_all: true)
    line = summary.lines().first_where(each => each.starts_with("    f{history.skewed} ")) else ""
    expect line.ends_with(
      if history.is_trace_lost and line.contains("; expires") {
        ", unless it has hidden an edit by then"
      } else {
        "; never expires by itself"
      }
    )
  })
}
