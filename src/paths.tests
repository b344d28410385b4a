fn spelled(path: Str) -> Text? { normalize(path).map(folder => Text(folder)) }

expect spelled("/") == "/"
expect spelled("/work/acme") == "/work/acme/"
expect spelled("//work/./acme///") == "/work/acme/"
expect spelled("/work/acme/../globex") == "/work/globex/"
expect spelled("/../../work") == "/work/"
expect spelled("/work/.../..a/ b /é") == "/work/.../..a/ b /é/"

expect ["", "work", "./work", "~/work", "/work\0"].all(path => normalize(path) is none)

// The limit is on the normal spelling, so that any path we show can be sent back.
expect normalize("/" + "a".repeat(4094) + "/./") is not none
expect normalize("/" + "a".repeat(4095)) is none

expect outward("/work/acme-old/") == ["/work/acme-old/", "/work/", "/"]

table Move | written: Str {
  a        | "a"
  ab       | "ab"
  dots     | "..."
  here     | "."
  up       | ".."
  empty    | ""
}

type Moves = List<Move> where it.size <= 100

test "a path names the folder that a walk along it ends in" (moves: Moves) {
  var path = "/", reached = "/"
  for move in moves {
    path.add("{move.written}/")
    match move {
      :a | :ab | :dots => reached.add("{move.written}/")
      :here | :empty => {}
      :up => if reached != "/" {
        _ = reached.pop()
        while not reached.ends_with("/") { _ = reached.pop() }
      }
    }
  }

  expect spelled(path) == reached
  expect spelled("/{path}.") == reached
}

test "normalizing twice changes nothing" (text: Str) {
  if spelled("/{text}") is some(once) { expect spelled(once) == once }
}

// The claims about other spellings take `look_of` on trust.
test "paths that a disk may take for one folder have the same look" {
  (one, other) = each(
    ("/Work/ACME/", "/work/acme/"),
    ("/CAFÉ/", "/cafe\u{301}/"),
    ("/\u{1ead}/", "/a\u{302}\u{323}/"),
    ("/\u{d55c}/", "/\u{1112}\u{1161}\u{11ab}/"),
    ("/\u{212a}/", "/k/"),
    ("/ΟΔΟΣ/", "/οδος/"),
    ("/οδοσ/", "/οδος/"),
    ("/STRASSE/", "/straße/"),
  )

  expect look_of(one) == look_of(other)
}

test "other paths have other looks" {
  expect look_of(each("/cafe/", "/café /", "/ café/", "/ca/fé/")) != look_of("/café/")
}
