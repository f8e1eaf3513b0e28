import ./words { Run }

// Each word has a gap of 1 before it.
fn sized(widths: [Size]) -> List<SizedWord> {
  widths.map(width => {
    SizedWord { word: Word { spaces: 1, runs: [Run { text: "{width}" }] }, gap: 1, width }
  })
}

fn shape(widths: [Size], start: Length, measure: Length) -> List<Text> {
  wrap(sized(widths), start, 6, measure).map(segment => {
    "{if segment.is_wrap { "wrap " } else { "" }}{segment.x}+{segment.width}"
  })
}

test "a line that just fits stays on one row" {
  expect shape([5, 5, 5], 3, 20) == ["3+17"]
  expect shape([5, 5, 5], 3, 19) == ["3+11", "wrap 6+5"]
}

test "each wrapped row is filled before the next begins" {
  expect shape([9, 9, 6, 7, 4], 0, 20) == ["0+19", "wrap 6+14", "wrap 6+4"]
}

test "a first word moves left just far enough to fit, and the others wrap" {
  expect shape([5, 2, 3], 14, 20) == ["14+5", "wrap 6+6"]
  expect shape([5, 2, 3], each(15, 16, 500), 20) == ["15+5", "wrap 6+6"]
}

test "a first word that's wider than the page is squeezed, and is no wrap" {
  expect shape([30, 2], each(0, 4, 500), 20) == ["0+20", "wrap 6+2"]
}

test "a wide word moves left, and one that's wider than the page is squeezed" {
  expect shape([9, 17, 30, 2], 0, 20) == ["0+9", "wrap 3+17", "wrap 0+20", "wrap 6+2"]
}
