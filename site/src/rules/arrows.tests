import ./setting { set_lines }
import ./typewriter { long_line, typewriter }
import ./verse { read_lines }

fn keeps(title: Str, text: Str) -> Bool {
  design = Design { ..typewriter(), has_wrap_arrows: false }
  keeps_arrows(set_lines(read_lines(title, text), design), design)
}

// Wraps hang 8.47 mm in, an em is 4.23, and a step begins 2.54 further for each character above it.
test "a step counts only if it begins less than an em from a wrap" {
  expect ["a", "abc", "abcde"].map(above => keeps("", "{above}\n> b\n{long_line}"))
    == [true, true, false]
  expect not keeps("", "abc\n> b\nc")
}

test "a row that has moved left counts, whether it's a line's first or a wrap" {
  expect keeps("", "{" ".repeat(34)}falling\n{long_line}")
  expect keeps("", "a bc {"o".repeat(27)}") and not keeps("", "a bc {"o".repeat(26)}")
}

test "an indent counts if wraps had nowhere else to hang" {
  mark = each("", "# ", "~ ")
  stairs = List.filled_by(13, ems => "{"  ".repeat(ems)}{mark}a\n").join("")
  expect keeps("", stairs + long_line) and not keeps("", "    {mark}a\n{long_line}")
}

test "a line that's just an em from the wraps doesn't count" {
  expect not keeps("", "  a\n{long_line}\n      b")
}

test "a title's wraps don't count, even if they've moved" {
  expect not keeps(each(long_line, "a {"o".repeat(23)}"), "abc\n> b")
}
