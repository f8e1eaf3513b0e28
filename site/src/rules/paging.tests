import ./setting { set_lines }
import ./stanzas { rows_of, stanzas_of }
import ./typewriter { long_line, stanzas_sized, typewriter }
import ./verse { read_lines }

// Each piece as "page:row+rows" on pages of ten rows, with "…" on the side where it's marked.
fn pieces(text: Str, title: Str = "") -> Text {
  rows = set_lines(read_lines(title, text), typewriter()).flat_map(rows_of)
  paginate(stanzas_of(rows), 10).flat_map(stanza => stanza.pieces).map(describe).join(" ")
}

fn describe(piece: Piece) -> Text {
  place = "{piece.at.page}:{piece.at.row}+{piece.rows.size}"
  "{if piece.is_continued { "…" } else { "" }}{place}{if piece.continues { "…" } else { "" }}"
}

fn lines(count: Int) -> Text { "a\n".repeat(count) }

test "a stanza that just fits stays, and with one more row it moves whole" {
  expect pieces(stanzas_sized([4, 5])) == "0:0+4 0:5+5"
  expect pieces(stanzas_sized([4, 6])) == "0:0+4 1:0+6"
}

test "a stanza as deep as the page isn't split, even to stay with its title" {
  expect pieces(lines(10), title: "Title") == "0:0+1 1:0+10"
}

test "a longer stanza starts where it is, and is marked at each split" {
  expect pieces(stanzas_sized([4, 18, 2])) == "0:0+4 0:5+5… …1:0+10… …2:0+3 2:4+2"
}

test "a split leaves no line alone, at the foot or at the head" {
  expect pieces(lines(11)) == "0:0+9… …1:0+2"
  expect pieces(stanzas_sized([8, 12])) == "0:0+8 1:0+10… …2:0+2"
}

test "a split parts no line from its wrap or its step" {
  tenth = each("{long_line}\n", "down\n> a step\n")
  expect pieces(lines(9) + tenth + lines(3)) == "0:0+9… …1:0+5"
}

test "one line that's deeper than a page is split between its wraps" {
  expect pieces("abcdefghijklmnopqrst ".repeat(12)) == "0:0+10… …1:0+2"
}

test "a heading goes over the page with its stanza" {
  expect pieces("{lines(5)}\n# II\n\n{lines(3)}") == "0:0+5 1:0+1 1:2+3"
}

test "a gap deeper than the page makes no blank page" {
  expect pieces("a{"\n".repeat(40)}b") == "0:0+1 1:0+1"
}

test "a heading or a date doesn't make a stanza too long to keep whole" {
  expect pieces("# II\n{lines(10)}~ 1923") == "0:0+1 1:0+10 2:0+1"
}

test "a date stays only if all its rows fit, and a heading under it is then placed by itself" {
  expect pieces("{lines(8)}~ a\n~ b\n# II\n{lines(3)}") == "0:0+8 0:8+2 1:0+1 1:1+3"
  expect pieces("{lines(9)}~ a\n~ b\n# II\n{lines(3)}") == "0:0+9 1:0+3 1:3+3"
  expect pieces("{lines(9)}~ {long_line}\n\na") == "0:0+9 1:0+2 1:3+1"
  expect pieces("{lines(2)}~ a\n# II\n{lines(3)}") == "0:0+2 0:2+1 0:3+1 0:4+3"
}

test "a date that has no room keeps a heading under it, and one under a heading is an epigraph" {
  expect pieces("{lines(10)}~ a\n# II\n{lines(9)}") == "0:0+10 1:0+2 2:0+9"
  expect pieces("{lines(5)}# II\n~ a\n{lines(5)}") == "0:0+5 1:0+2 1:2+5"
}

const mark = "[new page]\n"

test "a mark between stanzas makes one turn, and the blank rows beside it are dropped" {
  between = each("\n{mark}", "{mark}\n", "\n\n{mark}\n{mark}{mark}\n")
  expect pieces("{lines(2)}{between}{lines(3)}\n{lines(4)}") == "0:0+2 1:0+3 1:4+4"
  expect pieces("{lines(10)}{between}{lines(3)}") == "0:0+10 1:0+3"
}

test "a mark with nothing but the title above it, or nothing below it, moves no row" {
  expect pieces("{mark}{lines(4)}{mark}", title: "Title") == "0:0+1 0:2+4"
  expect pieces("\n{mark}\n# I\n\n{mark}\n", title: "Title") == "0:0+1 0:4+1"
  expect pieces("{mark}\n{lines(4)}") == "0:0+4"
  expect pieces(mark) == ""
}

test "a mark splits a stanza only if that's longer than a page" {
  expect pieces("{lines(4)}{mark}{lines(6)}") == "0:0+10"
  expect pieces("{lines(4)}{mark}{lines(7)}") == "0:0+4… …1:0+7"
  expect pieces("{lines(5)}\n{lines(2)}{mark}{lines(4)}") == "0:0+5 1:0+6"
}

test "a long stanza is cut at each mark, and as usual between them" {
  expect pieces("{lines(1)}{mark}{lines(11)}{mark}{lines(1)}") == "0:0+1… …1:0+10… …2:0+1… …3:0+1"
  expect pieces("{lines(3)}{mark}{lines(11)}") == "0:0+3… …1:0+9… …2:0+2"
  expect pieces("{lines(10)}{mark}{lines(5)}") == "0:0+10… …1:0+5"
}

test "a mark may leave one line at the foot of a page, or part a line from its step" {
  expect pieces("{lines(8)}\n{lines(1)}{mark}{lines(10)}") == "0:0+8 0:9+1… …1:0+10"
  expect pieces("{lines(10)}{mark}> a step\n{lines(3)}") == "0:0+10… …1:0+4"
}

test "a heading above a mark doesn't go over the page with its stanza" {
  expect pieces("{lines(5)}\n# II\n{mark}\n{lines(3)}") == "0:0+5 0:6+1 1:0+3"
  expect pieces("{lines(9)}\n# II\n{mark}{lines(3)}") == "0:0+9 1:0+1 2:0+3"
}

test "a mark parts headings, epigraphs and verse with no continuation marks" {
  expect pieces("# II\n{mark}~ for Ann\n{lines(2)}") == "0:0+1 1:0+1 1:1+2"
  expect pieces("{lines(2)}{mark}~ 1923") == "0:0+2 1:0+1"
}

test "a mark beside a stage direction is inside its stanza" {
  inside = each("{mark}~ aside\n", "~ aside\n{mark}")
  expect pieces("{lines(2)}{inside}{lines(2)}") == "0:0+5"
}
