// Helpers that make a project of dependency lists, and print its report.
import ./catalog { Catalog }
import ./depfile
import ./disk { Sighting }
import ./project { Project }
import ./report { Report }
import ./samples { now }
import ./survey { Survey }

fn catalog_of(lists: [Text]) -> Catalog {
  var rules = Catalog()
  for list in lists { rules.add(depfile.parse(list)) }
  rules
}

// The names start from the current folder of the test's disk.
pub fn project_on_disk(lists: [Text]) -> Project {
  rules = catalog_of(lists)
  rules.project(disk.examine(".", rules.names()))
}

// This needs no disk, since `sighting` says what each name leads to.
pub fn project_with(lists: [Text], sighting: fn(Str) -> Sighting) -> Project {
  rules = catalog_of(lists)
  rules.project(rules.names().map(name => sighting(name)))
}

// The report as far as its roots, all of which are named.
pub fn summary_of(made: Project) -> Text {
  Report(made, now).summary(Survey(made, now), names_all: true)
}

pub fn report_of(made: Project) -> Text {
  summary_of(made) + Report(made, now).chains(Survey(made, now))
}
