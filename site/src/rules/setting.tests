import ./design { PageSide }
import ./length { Tenths }
import ./typewriter { Sketch, long_line, set_rows, typed, typewriter }
import ./verse { read_lines }

fn set(text: Str, design: Design) -> List<SetLine> { set_lines(read_lines("", text), design) }

test "two spaces indent by an em" {
  expect set_rows("a\n  b\n     c") == ["0 a", "42 b", "106 c"]
}

test "each step begins where the last ended, even after a stanza break" {
  expect set_rows("down\n> the hall\n\n    > stairs") == ["0 down", "127 the hall", "356 stairs"]
}

test "a wrap hangs two ems in from its line" {
  expect set_rows(long_line) == ["0 the quick brown fox jumps over", "85 ↪the dog"]
}

test "a wrap keeps clear of an indent that the poet uses" {
  expect set_rows("{long_line}\n    asleep")
    == ["0 the quick brown fox jumps over", "127 ↪the dog", "85 asleep"]
}

test "an epigraph's wrap keeps clear of the epigraph's own indents" {
  expect set_rows("~ {long_line}\n    ~ asleep")
    == ["0 the quick brown fox jumps over", "127 ↪the dog", "85 asleep"]
}

test "a wrap hangs at its limit if the poet's indents leave it no clear place" {
  stairs = [3, 6, 9, 12, 15, 18, 21, 24].map(indent => "\n{" ".repeat(indent)}a").join("")
  expect set_rows("{long_line}{stairs}")[1] == "513 ↪the dog"
}

test "a step after a wrap begins where the wrap ended" {
  expect set_rows("the quick brown fox jumps over it\n> twice")[1..] == ["85 ↪it", "161 twice"]
}

test "a step with no room to hang wraps from the margin" {
  expect set_rows("the quick brown fox jumps\n> over it")[1..] == ["660 over", "85 ↪it"]
}

test "a step after a moved line begins where its last row ended" {
  expect set_rows("the quick brown fox jumps over\n> the dog\n> twice")[1..]
    == ["694 the", "85 ↪dog", "186 twice"]
}

test "the cure for a step makes room for the whole line" {
  lines = set("the quick brown fox jumps\n> over it", typewriter())

  // 33 characters take 83.8 mm, and the margins take 20.
  expect typewriter().width_for(lines[1].reach) == 104
}

test "each cure works, and a millimeter less doesn't" (sketches: List<Sketch>, design: Design) {
  text = typed(sketches)
  for at, line in set(text, design) {
    if not line.is_forced() { continue }
    cure = Tenths.units(design.width_for(line.reach) * 10)
    expect cure > design.width
    if PageSide.of(cure) is some(width) {
      expect not set(text, Design { ..design, width })[at].is_forced()
    }

    if PageSide.of(cure - 1) is some(width) {
      expect set(text, Design { ..design, width })[at].is_forced()
    }
  }
}

test "every row lies between the margins" (sketches: List<Sketch>, design: Design) {
  for segment in set(typed(sketches), design).flat_map(line => line.segments) {
    expect segment.x >= 0 and segment.x + segment.width <= design.measure()
  }
}
