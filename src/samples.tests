// Helpers that make small projects for tests. Times are in seconds from `now`.
import ./project { File, Id, Role, Status }
import ./times { Time }

// 2027-01-08T12:00:00Z
pub const now: Time = 1_799_409_600 * times.second

pub fn at(seconds: Int) -> Time { now + seconds * times.second }

// Describes a file that's missing if it has no time.
pub fn file(name: Str, role: Role, modified: Time?, inputs: [Id] = []) -> File {
  var inode = 0
  for byte in name.bytes { inode = inode *% 257 +% Int(byte) }
  status = modified.map(time => Status { modified: time, changed: time, identity: (1, inode) })
  File { name, role, status, inputs }
}
