// Folder paths, each in one spelling. Nothing here looks at the disk.
import unicode

// An absolute path with no empty, "." or ".." part. It ends in a slash, so that comparing the
// starts of two paths compares whole names, and /work/acme-old/ isn't taken for part of
// /work/acme/.
pub type Folder = distinct Text where is_normal(it)

const max_path_bytes = 4096  // Linux's PATH_MAX, which is more than macOS's.

fn is_normal(path: Str) -> Bool {
  path.starts_with("/")
    and path.ends_with("/")
    and not path.contains("//")
    and not path.contains("/./")
    and not path.contains("/../")
}

// Returns none for a path that's relative, too long, or has a NUL in it.
pub fn normalize(path: Str) -> Folder? {
  if not path.starts_with("/") or path.has(0) { return none }

  var names = List<Str>()
  for name in path.split('/') {
    match name {
      "" | "." => {}
      ".." => _ = names.pop()  // The root is its own parent.
      else => names.push(name)
    }
  }

  var normal = "/"
  for name in names { normal.add("{name}/") }
  if normal.size > max_path_bytes { return none }
  Folder(normal)  // allow(slow-guard): it checks the result, once for each path that comes in.
}

// Whether `folder` is `outer`, or is somewhere inside it.
pub spec fn is_within(folder: Str, outer: Str) -> Bool {
  outer.ends_with("/") and folder.starts_with(outer)
}

// Returns the folder's own path, and then that of each folder it's inside, ending with the root.
pub fn outward(folder: Str) -> List<Str> {
  claim every path in result { is_within(folder, path) }
  claim every path: Text {
    if is_within(folder, path) { result.has(path) }
  }

  claim every i in 0..result.size, j in 0..i { result[i].size < result[j].size }

  var paths = List<Str>()
  for at in reverse 0..folder.size {
    invariant every path: Text {
      if is_within(folder, path) and path.size > at { paths.has(path) }
    }

    if folder[at] == '/' { paths.push(folder[..at + 1]) }
  }

  paths
}

// Two paths have the same look if they differ only in case, or in how an accent is encoded.
pub fn look_of(path: Str) -> Text { unicode.name_key(path) }
