test "a number goes before the last extension, if there is one" {
  expect ["b.jpg", "b.edit.jpg", "b"].map(name => numbered(name, 2))
    == ["b-2.jpg", "b.edit-2.jpg", "b-2"]
}
