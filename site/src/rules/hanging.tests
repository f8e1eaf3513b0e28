test "a hanging indent steps over the poet's indents, in whatever order they come" {
  expect clear_of([0], 20, 10) == 20
  expect clear_of([35, 0, 20, 90], 20, 10) == 45
}
