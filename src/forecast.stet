// A project and what the next two builds will do with it, which is all that the diagnosis reads.
import ./build { Step }
import ./findings { Fault, Root }
import ./project { File, Id }
import ./times { Time }

pub data Forecast {
  files: [File],
  now: Time,
  first: List<Step>,
  dates_between: List<Time?>,  // the files' times once the first build is over
  second: List<Step>,          // In a healthy project, this build does nothing.
}

pub fn Forecast.new(files: [File], now: Time) -> Forecast {
  first = build.predict(files, files.map(file => file.modified()), now)
  after_first = now + 1  // What it writes is newer than a file that's dated exactly now.
  var dates_between = List<Time?>()
  for id, file in files {
    dates_between.push(match file.role {
      :link(target) => dates_between[target]
      else => if first[id].stamp is :fresh { some(after_first) } else { file.modified() }
    })
  }

  second = build.predict(files, dates_between, after_first)
  Forecast { files, now, first, dates_between, second }
}

pub fn Forecast.origin(self, id: Id) -> Id { project.origin(@files, id) }

// The root to blame if this file is dated in the future.
pub fn Forecast.future_root(self, id: Id) -> Root? {
  date = try @files[id].modified()
  if date <= @now { return none }

  origin = @origin(id)
  fault: Fault = if @files[origin].is_output() { :future_output } else { :future_input }
  Root { file: origin, fault, expiry: :at(date) }
}

pub fn Forecast.never_appears(self, id: Id) -> Bool { build.never_appears(@files[id], @first[id]) }

// The root to blame if this file isn't there, and no build will put it there.
pub fn Forecast.absent_root(self, id: Id) -> Root? {
  is_missing = @files[id].status is none
  fault: Fault = match @files[id].role {
    :phony => :phony_input
    :source if is_missing => :missing_input
    :placeholder if is_missing => :vanished_input
    :output if @never_appears(id) => :vanished_input
    else => return none
  }

  Root { file: id, fault, expiry: :permanent }
}
