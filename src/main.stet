// skew [-C DIR] [--now TIME] [--roots] LIST...
import cli
import io
import system
import time
import ./catalog { Catalog }
import ./depfile
import ./disk { Search }
import ./report { Report }
import ./survey { Survey }
import ./times

// Nothing is built or touched.
claim never uses files except [files.read]
claim never uses programs

const exit_no_trouble = 0
const exit_trouble = 1
const exit_no_survey = 2

type Lists = List<cli.FileOrDash> where it.size > 0

// Sets file times against a build's dependency lists, to predict what will rebuild forever and what
// will wrongly be left alone. A LIST is a file of make rules, a folder of *.d files, or - for
// standard input. Exits with 0 for no trouble, 1 for trouble, and 2 if it can't tell.
data Options {
  lists: Lists,
  directory: cli.File?,  // the folder that the names in the lists start from
  now: time.Timestamp?,  // judge as if it were TIME, such as 2027-01-08T12:00:00Z
  roots: Bool,           // list every root of the trouble, and leave out the chains
}

Options is cli.Cli {
  lists as "LIST", directory as "-C --directory DIR", now as "--now TIME"
}

data NoSurvey { message: Text }

fn add_list(edit rules: Catalog, name: Str, contents: [u8]) {
  list = depfile.parse(contents) catch e {
    fail NoSurvey { message: "{name}:{e.line_number}: {e.problem.message}" }
  }

  rules.add(list)
}

fn read_lists(lists: Lists, edit search: Search) -> Catalog {
  var rules = Catalog()
  for list in lists {
    if list.path() is some(path) {
      search.each_list(path, (name, contents) => add_list(edit rules, name, contents))
    } else {
      add_list(edit rules, "standard input", io.read_stdin())
    }
  }

  // Otherwise the wrong folder would get a clean bill of health.
  if not rules.has_outputs() { fail NoSurvey { message: "the lists name no outputs" } }
  rules
}

fn run(options: Options) -> u8 {
  var search = Search()
  rules = read_lists(options.lists, edit search)
  folder: Path = if options.directory is some(given) { given.path() } else { "." }
  project = rules.project(disk.examine(folder, rules.names()))

  // The clock is read last, so that a file saved during the survey isn't in the future.
  (seconds, nanos) = (options.now else time.Timestamp.of(Clock.now())).to_parts()
  now = times.from_parts(seconds, nanos)

  found = Survey(project, now)
  wording = Report { files: project.files, now }
  io.with_stdout(print => {
    print(wording.summary(found, names_all: options.roots, unsearched: search.links_left_out()))
    if not options.roots { print(wording.chains(found)) }
  })

  if found.roots.is_empty() { exit_no_trouble } else { exit_trouble }
}

fn main() -> u8 {
  options = cli.read<Options>("skew") catch e { return cli.report(e) }
  run(options) catch e {
    message = match e {
      NoSurvey(refusal) => refusal.message
      io.Error(cause) => cause.unquoted()
    }

    io.report(exit_no_survey, "skew: {system.unquoted_line(message)}")
  }
}
