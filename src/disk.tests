import system { FakeDisk, FileTime }

with Fs, Disk, FileInfo, FileControl = FakeDisk.new()

fn sighting(name: Text) -> Sighting { examine(".", [name])[0] }

test "a link has its target's time, to the nanosecond" {
  Fs.files["src/a.h"] = []
  stored = FileTime.from_seconds(7, 5)
  file_details.set_times("src/a.h", stored, stored)
  file_details.make_symlink("/here/src", "include")
  file_details.make_symlink("include/a.h", "b.h")

  name: Text = each("src/a.h", "b.h", "include/../src//a.h", "/here/include/a.h")
  found = sighting(name)
  expect found.status?.modified == 7_000_000_005
  expect found.place == "/here/src/a.h" and found.is_link() == (name == "b.h")
}

test "a time that make can't hold is read as make reads it" {
  Fs.files["a.c"] = []
  seconds = each(-1, 17_179_869_184)
  stored = FileTime.from_seconds(seconds, 0)
  file_details.set_times("a.c", stored, stored)
  status = sighting("a.c").status else panic("it's there")
  expect times.show(status.modified) == "2514-05-30T01:53:03.999999999Z"
  expect status.misread == times.from_parts(seconds, 0)
}

test "a dangling link is missing, but still leads somewhere" {
  file_details.make_symlink("out/config.h", "config.h")
  stored = FileTime.from_seconds(7, 5)
  file_details.set_times("config.h", stored, stored)
  expect sighting("config.h") == Sighting {
    status: none,
    place: "/here/out/config.h",
    link_time: 7_000_000_005,
    by_way_of: ["/here/config.h"],
  }
}

test "a loop of links is missing" {
  file_details.make_symlink("a", "a")
  expect sighting(each("a", "a/b")).status is none
}

test "a name with a final slash has to be a folder" {
  Fs.files["src/a.h"] = []
  expect sighting("src/").status is not none and sighting("src/a.h/").status is none
}

test "a file that can't be examined isn't taken to be missing" {
  Fs.files["secret/a.h"] = []
  file_details.chmod("secret", 0)
  expect sighting("secret/a.h") fails io.Error { reason: :denied, .. }
}

test "the build's folder has to be one" {
  Fs.files["a"] = []
  expect examine("a", []) fails io.Error { reason: :not_folder, .. }
  expect examine("b", []) fails io.Error { reason: :missing, .. }
}

test "a folder is searched for *.d files" {
  for name in ["out/a.d", "out/a.o", "out/conf.d/b.d"] { Fs.files[name] = [] }
  var found = List<Text>(), search = Search()
  search.each_list("out", (name, _) => found.push(name))
  expect found == ["out/a.d", "out/conf.d/b.d"]
}

test "a link that can't be followed is named as left out, and doesn't end the search" {
  for name in ["out/a.d", "secret/drv/b.d"] { Fs.files[name] = [] }
  file_details.make_symlink("/here/secret/drv", "out/drv")
  file_details.chmod("secret", 0)
  var search = Search()
  search.each_list("out", (_, _) => {})
  expect search.links_left_out() == ["out/drv"]
}
