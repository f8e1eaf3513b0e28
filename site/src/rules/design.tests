test "the usual page has 95 mm between its margins, and holds 30 rows" {
  design = Design {}
  expect design.trim() == :b_format
  expect design.measure() == 95_000

  // 155 mm is 439.4 points, and each row takes 14.3.
  expect design.depth() == 30
}

test "a size of one's own has no name" { expect Design { width: 130 }.trim() is none }

test "a page's rows stay above its bottom margin" (design: Design) {
  used = design.top * millimeter + design.depth() * design.leading()
  expect used <= design.page_height() - design.bottom * millimeter
}
