// Folder paths, each in one spelling. Nothing here looks at the disk.
part proofs/paths

import unicode
import server/rules

// An absolute path with no empty, "." or ".." part. It ends in a slash, so that comparing the
// starts of two paths compares whole names, and /work/acme-old/ isn't taken for part of
// /work/acme/.
pub type Folder = distinct Text where is_normal(it)

const max_path_bytes = 4096  // Linux's PATH_MAX, which is more than macOS's.

fn is_normal(path: Str) -> Bool {
  path.starts_with("/")
    and path.ends_with("/")
    and not path.contains("//")
    and not path.contains("/./")
    and not path.contains("/../")
}

// The names from the root down to where a walk ends, if it takes each of these steps in turn.
pub spec fn walk(steps: [[u8]]) -> [[u8]] {
  step = steps.last() else return []
  names = walk(steps[..steps.size - 1])
  if step == "" or step == "." { return names }
  if step == ".." { names[..max(names.size - 1, 0)] } else { names + [step] }
}

// The folder that a path leads to, as a list of names.
pub spec fn place_of(path: [u8]) -> [[u8]] { walk(path.parts('/')) }

// The normal path of the folder with these names.
pub spec fn written(names: [[u8]]) -> [u8] {
  name = names.last() else return "/"
  written(names[..names.size - 1]) + name + "/"
}

// Returns none for a path that's relative, too long, or has a NUL in it.
pub fn normalize(path: Str) -> Folder? {
  claim (result is not none)
    == (path.starts_with("/") and not path.has(0) and written(place_of(path)).size <= 4096)
  claim if result is some(folder) { Text(folder).bytes == written(place_of(path)) }

  if not path.starts_with("/") or path.has(0) { return none }

  var names = List<Str>()
  spec steps = path.bytes.parts('/')
  for name in path.split('/') {
    invariant names.map(it => it.bytes) == walk(steps[..steps.size - _rest.remaining().size])

    match name {
      "" | "." => {}
      ".." => _ = names.pop()  // The root is its own parent.
      else => names.push(name)
    }
  }

  var normal = "/"
  for at, name in names {
    invariant normal.bytes == written(place_of(path)[..at])

    normal.add("{name}/")
  }

  if normal.size > max_path_bytes { return none }
  Folder(normal)  // allow(slow-guard): it checks the result, once for each path that comes in.
}

// Whether `folder` is `outer`, or is somewhere inside it.
pub spec fn is_within(folder: Str, outer: Str) -> Bool {
  outer.ends_with("/") and folder.starts_with(outer)
}

// Returns the folder's own path, and then that of each folder it's inside, ending with the root.
pub fn outward(folder: Str) -> List<Str> {
  claim every path in result { is_within(folder, path) }
  claim every path: Text {
    if is_within(folder, path) { result.has(path) }
  }

  claim every i in 0..result.size, j in 0..i { result[i].size < result[j].size }

  var paths = List<Str>()
  for at in reverse 0..folder.size {
    invariant every path: Text {
      if is_within(folder, path) and path.size > at { paths.has(path) }
    }

    if folder[at] == '/' { paths.push(folder[..at + 1]) }
  }

  paths
}

// Two paths have the same look if they differ only in case, or in how an accent is encoded. A
// look is kept short, since it has to fit in an index's key along with its path.
pub fn look_of(path: Str) -> Text { rules.bounded_key(unicode.name_key(path)) }
