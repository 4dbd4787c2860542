// The files of a build: what its rules say of each, and what was found on the disk.
import ./recipes { Recipe }
import ./times { Time }

// A file's position in the project's list of files.
pub type Id = Size

pub type Role =
  | source       // Nothing is trusted to make it. In a list, no rule has it as a target.
  | placeholder  // Its only rule does nothing, as `gcc -MP` writes, so it may be missing.
  | phony        // It's a name for some work, and never a file.
  | output       // Its recipe writes it, unless that's idle (build.stet).
  | link(Id)     // Its recipe makes it a symbolic link to that input, whose time it shares.

pub data Status {
  modified: Time,         // as make reads it
  changed: Time,          // The kernel sets this at each write, and no program can choose it.
  identity: (Int, Int),   // the device and the inode
  misread: Time? = none,  // the time on the disk, if make reads it as another
}

pub data File {
  name: Text,
  role: Role,
  status: Status?,  // none if the file is missing
  recipe: Recipe = :unstated,
  inputs: List<Id> = [],
  order_only: List<Id> = [],  // These have to be made first, but their times don't count.
  leads_to: Text? = none,     // where the name ends up, if it's a symbolic link
  is_listed: Bool = true,     // A link's target may be a file that no rule names.
}

pub fn File.is_output(self) -> Bool { @role is :output | :link(_) }

pub fn File.modified(self) -> Time? { @status?.modified }

// Whether each file comes after all that it's made from. Every pass over a project relies on this.
pub fn is_ordered(files: [File]) -> Bool {
  every id in 0..files.size {
    files[id].inputs.all(input => input < id)
      and files[id].order_only.all(input => input < id)
      and (if files[id].role is :link(target) { files[id].inputs.has(target) } else { true })
  }
}

// The file whose time this one has. That's itself, unless it's a link.
pub fn origin(files: [File], id: Id) -> Id {
  claim if is_ordered(files) { result == end_of_links(files, id) }

  var place = id
  while files[place].role is :link(target) { place = target }

  place
}

pub spec fn end_of_links(files: [File], id: Id) -> Id {
  decreases id
  claim result <= id

  if id < files.size and files[id].role is :link(target) and target < id {
    end_of_links(files, target)
  } else {
    id
  }
}

// A dependency that closes a circle. Make drops it if it sees the circle, and no rebuild is put
// down to it.
pub data Circular { file: Id, input: Id, is_order_only: Bool = false }

// An output that has its own folder as an ordinary input. Making any file there changes the
// folder's time.
pub data OwnFolder { folder: Id, output: Id }

pub data Project {
  files: List<File>,
  circular: List<Circular> = [],
  own_folders: List<OwnFolder> = [],  // one for each such folder
  ids: Map<Text, Id> = Map(),         // Several names may stand for one file.
}

// Says of each file whether its rules give it an ordinary input apart from itself, even one that
// closes a circle.
pub fn Project.which_have_inputs(self) -> List<Bool> {
  var found = @files.map(file => not file.inputs.is_empty())
  for edge in @circular {
    if not edge.is_order_only and edge.input != edge.file { found[edge.file] = true }
  }

  found
}
