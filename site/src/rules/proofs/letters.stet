// The steps behind the claims on marks.
part of letters

// Slanting all that follows a star, and taking that star out, is the same as typing a second one.
proof fn closes_italics(before: [Letter], start: Int, after: [Letter]) {
  require 0 <= start < after.size and before.size == after.size + 1
  require before[start] == star and not is_italic_at(before, start - 1)
  require after[..start] == before[..start]
  require every i in start..after.size {
    not before[i + 1].is_italic and after[i] == Letter { ..before[i + 1], is_italic: true }
  }

  claim starred_so_far(after) == starred_so_far(before)

  if after.size > start + 1 {
    closes_italics(before[..after.size], start, after[..after.size - 1])
  }
}

// The only new italics are those from `start` on, and they don't both begin and end in a word.
proof fn closes_at_an_edge(before: [Letter], start: Int, after: [Letter], rest: [Letter]) {
  require 0 <= start < after.size and before.size == after.size + 1 and keeps_inner_stars(before)
  require after[..start] == before[..start] and not is_italic_at(before, start - 1)
  require every i in start..after.size { after[i].is_italic }
  require rest.size == 0
    or not (is_mid_word(after, start) and is_mid_word(after + [rest[0]], after.size))
  claim keeps_inner_stars(after)
  claim if rest.size > 0 { keeps_inner_stars(after + [rest[0]]) }
}

// One more letter ends no italics, if the last is upright.
proof fn goes_on_upright(styled: [Letter], rest: [Letter]) {
  require keeps_inner_stars(styled) and not is_italic_at(styled, styled.size - 1)
  claim if rest.size > 0 { keeps_inner_stars(styled + [rest[0]]) }
}

proof fn gaps_are_blank(letters: [Letter]) {
  require every letter in letters { is_space(Int(letter.char)) }
  require has_true_italics(letters) and has_true_escapes(with_stars(letters))
  claim with_backslashes(with_stars(letters)).all(is_blank_char)

  prove every i in 0..letters.size { not letters[i].is_italic }

  upright_has_no_stars(letters)
}

proof fn upright_has_no_stars(letters: [Letter]) {
  require every letter in letters { not letter.is_italic }
  claim starred_so_far(letters) == letters
}
