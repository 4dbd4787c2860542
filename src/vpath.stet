// The folders where make looks for a file that isn't in the build's own: `vpath`, and then VPATH.

data SearchPath { pattern: Text, folders: List<Text> }

pub type SearchPaths { paths: List<SearchPath> }

// Reads the end of a database, which lists them in the order that they're tried.
pub fn SearchPaths.new(lines: [Str]) -> SearchPaths {
  var paths = List<SearchPath>()
  for at, line in lines {
    if line.strip_prefix("vpath ") is some(rest)
        and rest.cut_last(' ') is (pattern, some(folders)) {
      paths.push(search_path(pattern, folders))
    } else if at > 0 and lines[at - 1] == "# General ('VPATH' variable) search path:" {
      paths.push(search_path("%", line.trim_prefix("# ")))
    }
  }

  SearchPaths { paths }
}

fn search_path(pattern: Str, folders: Str) -> SearchPath {
  SearchPath { pattern, folders: folders.split(':').map(folder => "{folder}") }
}

// The other names that make tries for a file, in order.
pub fn SearchPaths.places(self, name: Str) -> List<Text> {
  if name.starts_with("/") { return [] }

  @paths
    .filter(path => matches(path.pattern, name))
    .flat_map(path => path.folders.map(folder => "{folder}/{name}"))
}

// The names for which make would try this place.
pub fn SearchPaths.names_for(self, place: Str) -> List<Text> {
  @paths
    .flat_map(path => path.folders.filter_map(folder => place.strip_prefix("{folder}/")))
    .filter(name => @places(name).has(place))
    .map(name => "{name}")
}

fn matches(pattern: Str, name: Str) -> Bool {
  (start, some(end)) = pattern.cut('%') else return name == pattern
  name.strip_prefix(start) is some(rest) and rest.ends_with(end)
}
