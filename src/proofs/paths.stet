// Proves that a folder has one normal path, however it's written, and shares it with no other.
part of paths

// A doubled slash, a "." and a last slash make no difference, wherever they are.
pub proof fn idle_steps_are_ignored(start: [u8], rest: [u8]) {
  claim place_of(start + "//" + rest) == place_of(start + "/" + rest)
  claim place_of(start + "/./" + rest) == place_of(start + "/" + rest)
  claim place_of(start + "/") == place_of(start)

  same_way_on(start + "/", start, rest)
  same_way_on(start + "/.", start, rest)
}

// Nor does going into a folder, and back out with "..".
pub proof fn detours_are_ignored(start: [u8], name: [u8], rest: [u8]) {
  require is_plain(name)
  claim place_of(start + "/" + name + "/../" + rest) == place_of(start + "/" + rest)

  same_way_on(start + "/" + name + "/" + "..", start, rest)
}

// Two absolute paths get the same Folder if they lead to the same place, and only then.
pub proof fn one_folder_for_each_place(path: Str, other: Str) {
  require other.starts_with("/"), not other.has(0)
  claim if normalize(path) is some(folder) {
    (normalize(other) == folder) == (place_of(other) == place_of(path))
  }

  // Each place can be read back from its normal path, so no two places share one.
  normal_path_leads_there(path)

  // The same goes for the other path.
  normal_path_leads_there(other)
}

// A normal path leads to the same place as the path that it was made from.
pub proof fn normal_path_leads_there(path: [u8]) {
  claim place_of(written(place_of(path))) == place_of(path)

  reads_back(place_of(path))
}

spec fn is_plain(name: [u8]) -> Bool {
  name != "" and name != "." and name != ".." and not name.has('/')
}

proof fn reads_back(names: [[u8]]) {
  require every name in names { is_plain(name) }
  claim written(names).parts('/') == ["".bytes] + names + ["".bytes]
  claim walk(["".bytes] + names) == names
  claim place_of(written(names)) == names

  if names.size > 0 { reads_back(names[..names.size - 1]) }
}

// Two paths that have reached the same place go on to the same place.
proof fn same_way_on(one: [u8], other: [u8], rest: [u8]) {
  require place_of(one) == place_of(other)
  claim place_of(one + "/" + rest) == place_of(other + "/" + rest)

  same_walk_on(one.parts('/'), other.parts('/'), rest.parts('/'))
}

proof fn same_walk_on(one: [[u8]], other: [[u8]], rest: [[u8]]) {
  require walk(one) == walk(other)
  claim walk(one + rest) == walk(other + rest)

  if rest.size > 0 { same_walk_on(one, other, rest[..rest.size - 1]) }
}
