test "a handle reads back, whatever its plan is called" (plan: Name, revision: u32, at: u16) {
  scope = each(Scope.building, Scope.floor(at), Scope.room(7, at))
  handle = Handle { plan: each(plan, "a/1%2F é"), series: "0f", revision, scope }
  expect Handle.read("{handle}") == handle
}

test "other text isn't a handle" {
  text = each("", "a/b", "a/b/c", "a/b/1/0", "a/b/1/", "a/b/1/-1", "a/b/1/1/1/1", "%ff/b/1")
  expect Handle.read(text) is none
}
