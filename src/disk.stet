// Looks at the real files. It reads the lists, and of every other file only its times and links.
import file_details
import io
import system
import unix
import ./project { Status }
import ./times { Time }

// Linux gives up on a path after this many links.
const max_links = 40

// What one name turned out to be.
pub data Sighting {
  status: Status?,  // none if the name leads to no file
  place: Text,      // the absolute path that it leads to, even if nothing is there
  is_folder: Bool = false,
  link_time: Time? = none,     // If the name is a symbolic link, this is when the link was made.
  by_way_of: List<Text> = [],  // the links that lead there in turn, apart from those to its folders
}

pub fn Sighting.is_link(self) -> Bool { @link_time is not none }

// If this is a link, returns a sighting of the file at its end, as it's reached from the link.
pub fn Sighting.target(self) -> Sighting? {
  if not @is_link() or @by_way_of.is_empty() { return none }
  Sighting { ..self, link_time: none, by_way_of: @by_way_of[1..] }
}

// The absolute path of what the name itself stands for, which may be a link.
pub fn Sighting.own_place(self) -> Str { @by_way_of.first() else @place }

// The absolute path of the folder that holds the name itself, unless that's the top one.
pub fn Sighting.folder(self) -> Str? {
  (above, some(name)) = @own_place().cut_last('/') else return none
  if name.is_empty() { none } else if above.is_empty() { "/" } else { above }
}

// Where the lists have been looked for. The search keeps out of links to folders, since one could
// lead into another project.
pub type Search {
  folders: List<Text>,             // the absolute path of each that was searched
  links: Map<Text, LinkedFolder>,  // by the absolute path of the link itself
}

data LinkedFolder { name: Text, place: Text? }

pub fn Search.new() -> Search { Search { folders: [], links: Map() } }

// Passes on the list at `path`, or each *.d file below it if it's a folder.
pub fn Search.each_list<E>(edit self, path: Path, handle: fn(Str, [u8]) fails E) {
  if io.stat(path)?.kind != :folder { return handle(path.display(), io.read(path)) }

  folder = real_folder(path)
  @folders.push(folder)
  for entry in io.walk(path, _ => true) {
    if entry.stat.kind is :link and linked_folder(entry.path.any_links()) is some(link) {
      _ = @links.get_or_insert(folder + entry.name, link)
    }

    if not entry.name.ends_with(".d") { continue }

    // A pipe could wait forever, and conf.d is no list. A dangling link is read, so that it fails.
    list = entry.path.any_links()
    if io.stat(list)?.kind is none | some(:file) { handle(list.display(), io.read(list)) }
  }
}

// The names of the links whose folders weren't searched by any other way, in order.
pub fn Search.links_left_out(self) -> List<Text> {
  @links.values()
    .filter(
      link => not @folders.any(folder => link.place is some(place) and place.starts_with(folder))
    )
    .map(link => link.name)
    .sorted()
}

// A link that can't be followed, as for lack of permission, may lead to a folder. It has no place.
fn linked_folder(link: Path) -> LinkedFolder? {
  place: Text? = {
    if io.stat(link)?.kind != :folder { return none }
    some(real_folder(link))
  } catch e {
    if e.reason is :invalid { return none }  // It's a loop of links.
    none
  }

  LinkedFolder { name: link.display(), place }
}

// A folder's absolute path, with a final slash.
fn real_folder(path: Path) -> Text { io.real_path(path).trim_suffix("/") + "/" }

// Examines each name as a build that runs in `folder` would see it.
pub fn examine(folder: Path, names: [Text]) -> List<Sighting> {
  claim if succeeds { result.size == names.size }

  base = io.real_path(folder).trim_suffix("/")
  if io.stat(folder)?.kind != :folder { fail io.error(folder, :not_folder) }

  var links = Links {}, sightings = List<Sighting>()
  for name in names {
    path = if name.starts_with("/") { name } else { "{base}/{name}" }
    own = look_up(path, follow: false)
    is_link = own?.kind == :link

    // Only a look that follows links insists that a name with a final slash is a folder.
    metadata = if is_link or name.ends_with("/") { look_up(path, follow: true) } else { own }
    status = metadata.map(status_of)
    (place, by_way_of) = links.resolve(path) else (path, [])
    is_folder = metadata?.kind == :folder
    link_time = if is_link { own.map(link => times.from_file_time(link.modified)) } else { none }
    sightings.push(Sighting { status, place, is_folder, link_time, by_way_of })
  }

  sightings
}

fn status_of(found: unix.Metadata) -> Status {
  stored = times.from_file_time(found.modified)
  modified = times.as_make_reads(stored)
  Status {
    modified,
    changed: times.from_file_time(found.changed),
    identity: (found.device, found.inode),
    misread: if stored != modified { some(stored) } else { none },
  }
}

// A list or a database may name any file on the machine, such as a system header.
pub fn as_path(path: Str) -> Path { system.any_path(path) }

// A path with a loop of links, or one that's too long, leads to no file whoever asks. Any other
// failure, such as a lack of permission, says nothing about the file, and is passed on.
fn look_up(path: Str, follow: Bool) -> unix.Metadata? {
  file_details.metadata(as_path(path), follow) catch io.Error { reason: :invalid, .. } { none }
}

// Remembers which paths are links, since most names share their folders.
type Links { targets: Map<Text, Text?> = Map() }

fn Links.target_of(edit self, path: Str) -> Text? {
  if @targets.get(path) is some(known) { return known }

  var target: Text? = none
  if look_up(path, follow: false)?.kind == :link {
    target = system.decode_file_name(file_details.link_target(as_path(path)))
  }

  @targets[path] = target
  target
}

// Follows the links in an absolute path, and returns a Sighting's `place` and `by_way_of`, or none
// if they loop. Unlike realpath, this works for a link to an output that hasn't been built yet.
fn Links.resolve(edit self, path: Str) -> (Text, List<Text>)? {
  var place = "", by_way_of = List<Text>(), pending = reversed_parts(path), followed = 0
  while pending.pop() is some(part) {
    if part == ".." {
      place.truncate(place.find_last('/') else 0)
    } else if @target_of("{place}/{part}") is some(target) {
      followed += 1
      if followed > max_links { return none }
      if pending.is_empty() { by_way_of.push("{place}/{part}") }
      if target.starts_with("/") { place.clear() }
      pending.append(reversed_parts(target))
    } else {
      place.add("/{part}")
    }
  }

  (if place.is_empty() { "/" } else { place }, by_way_of)
}

fn reversed_parts(path: Str) -> List<Text> {
  var parts = List<Text>()
  for part in path.split('/') {
    if part != "" and part != "." { parts.push(part) }
  }

  parts.reverse()
  parts
}
