// skew [-C DIR] [--now TIME] [--roots] [--accept NAME]... LIST...
// skew [-C DIR] [--now TIME] [--roots] [--accept NAME]... --make FILE
import cli
import io
import system
import time
import ./accepted { Accepted, Refusal }
import ./catalog { Catalog }
import ./database
import ./depfile
import ./disk { Search }
import ./goals
import ./printout
import ./project { Project }
import ./report { Report, Scope }
import ./survey { Survey }
import ./times { Time }

// Nothing is built or touched.
claim never uses files except [files.read]
claim never uses programs

const exit_no_trouble = 0
const exit_trouble = 1
const exit_no_survey = 2

// Sets file times against a build's dependency lists, to predict what will rebuild forever and what
// will wrongly be left alone. A LIST is a file of make rules, a folder of *.d files, or - for
// standard input. To survey a Makefile in place of lists, run `LC_ALL=C make -pqk | skew --make -`.
// Exits with 0 for no trouble, 1 for trouble, and 2 if it can't tell.
data Options {
  lists: List<cli.FileOrDash>,
  make: cli.FileOrDash?,  // survey the database that make printed to FILE
  directory: cli.File?,   // the folder that the names in the lists or the database start from
  now: time.Timestamp?,   // judge as if it were TIME, such as 2027-01-08T12:00:00Z
  roots: Bool,            // list every root of the trouble, and leave out the chains
  accept: List<Text>,     // take it as meant that the target NAME forces rebuilds
}

Options is cli.Cli {
  lists as "LIST",
  make as "--make FILE",
  directory as "-C --directory DIR",
  now as "--now TIME",
  accept as "--accept NAME"
}

data NoSurvey { message: Text }

fn add_list(edit rules: Catalog, name: Str, contents: [u8]) {
  list = depfile.parse(contents) catch e {
    fail NoSurvey { message: "{name}:{e.line_number}: {e.problem.message}" }
  }

  rules.add(list)
}

fn read_lists(lists: [cli.FileOrDash], edit search: Search) -> Catalog {
  var rules = Catalog()
  for list in lists {
    if list.path() is some(path) {
      search.each_list(path, (name, contents) => add_list(edit rules, name, contents))
    } else {
      add_list(edit rules, "standard input", io.read_stdin())
    }
  }

  // Otherwise the wrong folder would get a clean bill of health.
  if not rules.has_outputs() { fail NoSurvey { message: "the lists name no outputs" } }
  rules
}

data Subject { project: Project, scope: Scope, now: Time }

// The clock is read after the files, so that one saved during the survey isn't in the future.
fn time_of_survey(options: Options) -> Time {
  (seconds, nanos) = (options.now else time.Timestamp.of(Clock.now())).to_parts()
  times.from_parts(seconds, nanos)
}

fn from_lists(options: Options) -> Subject {
  var search = Search()
  rules = read_lists(options.lists, edit search)
  folder: Path = if options.directory is some(given) { given.path() } else { "." }
  Subject {
    project: rules.project(disk.examine(folder, rules.names())),
    scope: Scope { unsearched: search.links_left_out() },
    now: time_of_survey(options),
  }
}

fn from_database(options: Options, file: cli.FileOrDash) -> Subject {
  text = system.decode_file_name(io.reader_or_stdin(file.path()).read_all())
  printed = database.parse(text)
  needed = goals.needed(printed)
  folder = if options.directory is some(given) { given.path() } else { folder_of(printed) }
  examined = needed.examine(folder)
  now = time_of_survey(options)
  Subject {
    project: examined.project(now),
    scope: Scope { goals: needed.goals, databases: printed.count },
    now,
  }
}

fn folder_of(printed: database.Database) -> Path {
  if not printed.has_own_folder() {
    reason = "CURDIR wasn't left as make set it, so the database doesn't show where make ran"
    fail NoSurvey { message: "{reason}. Giving skew -C DIR would do" }
  }

  folder = printed.value("CURDIR")
  if folder == "" {
    fail NoSurvey { message: "the database has no CURDIR, so give -C" }
  }

  disk.as_path(folder)
}

fn subject(options: Options) -> Subject {
  file = options.make else {
    if options.lists.is_empty() {
      fail NoSurvey { message: "expected a LIST, or --make FILE (see --help)" }
    }

    return from_lists(options)
  }

  if not options.lists.is_empty() {
    fail NoSurvey { message: "--make can't be given with a LIST" }
  }

  // The parser would keep the last, and the other build would seem to have been surveyed.
  if Env.args().count(argument => argument.cut('=').0 == "--make") > 1 {
    fail NoSurvey { message: "--make can't be given more than once" }
  }

  from_database(options, file)
}

fn run(options: Options) -> u8 {
  Subject { project, scope, now } = subject(options)
  meant = Accepted(project.files, options.accept)
  found = Survey(project, now, meant)
  wording = Report(project, now)
  opening = Scope { ..scope, accepted: meant.names }
  io.with_stdout(print => {
    print(wording.summary(found, names_all: options.roots, scope: opening))
    if not options.roots { print(wording.chains(found)) }
  })

  if found.roots.is_empty() { exit_no_trouble } else { exit_trouble }
}

fn main() -> u8 {
  options = cli.read<Options>("skew") catch e { return cli.report(e) }
  run(options) catch e {
    message = match e {
      NoSurvey(refusal) => refusal.message
      Refusal(refusal) => refusal.message
      printout.Problem(problem) => problem.message
      database.Unclear(unclear) => "the database is unclear about {unclear.what}"
      goals.Problem(problem) => problem.message()
      io.Error(cause) => cause.unquoted()
    }

    io.report(exit_no_survey, "skew: {system.unquoted_line(message)}")
  }
}
