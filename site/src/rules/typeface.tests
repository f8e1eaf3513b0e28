import unicode

fn width(face: Typeface, text: Str, is_italic: Bool = false) -> Length {
  Font { face, em: 1000 }.width(Run { text, is_italic })
}

// The expected numbers are those of Adobe's metrics for the standard PostScript faces.
test "widths agree with the published ones" {
  expect width(:times, "Wi m") == 944 + 278 + 250 + 778
  expect width(:times, "Wi m", is_italic: true) == 833 + 278 + 250 + 722
  expect width(:helvetica, "Wi m", is_italic: each(false, true)) == 944 + 222 + 278 + 833
  expect width(:courier, "Wi m") == 4 * 600
  expect width(:times, "é—") == 444 + 1000
}

test "a combining accent takes no room, and an ideograph takes an em" {
  expect width(:times, "e\u{301}") == width(:times, "e")
  expect width(:times, "古池") == 2000
}

test "italics in an italic font are measured upright" {
  font = Font { face: :times, em: 2000, is_italic: true }
  expect font.width(Run { text: "W", is_italic: true }) == 2 * 944
}

test "what's set over a letter, or isn't printed, takes no room in any face" {
  for code in 0..0x10000 {
    char = Char.of(u32(code)) else continue
    is_unseen = unicode.is_default_ignorable(char) and unicode.category(char) == :format
    if unicode.mark_category(char) != :nonspacing_mark and not is_unseen { continue }
    for face in Typeface.all {
      expect (code, width(face, "a{char}")) == (code, width(face, "a"))
    }
  }
}
