// Measures text from tables, and not in the browser, so that a book breaks in the same places on
// every device. These three faces have the same widths wherever they're installed.
import json { Json }
import unicode
import ./length { Length }
import ./words { Run }

pub table Typeface | label: Str {
  times            | "Times"
  helvetica        | "Helvetica"
  courier          | "Courier"
}

pub Typeface is Json

pub data Font { face: Typeface, em: Length, is_italic: Bool = false }

// Widths are in thousandths of an em.
const full_width = 1000
const typewriter_width = 600

const times_file: [u8] = embed "widths/times.txt"
const times_italic_file: [u8] = embed "widths/times_italic.txt"
const helvetica_file: [u8] = embed "widths/helvetica.txt"
const helvetica_italic_file: [u8] = embed "widths/helvetica_italic.txt"

const times_widths = read_widths(times_file)
const times_italic_widths = read_widths(times_italic_file)
const helvetica_widths = read_widths(helvetica_file)
const helvetica_italic_widths = read_widths(helvetica_italic_file)

// Italics inside a line that's all italic turn upright again.
pub fn Font.slants(self, run: Run) -> Bool { @is_italic != run.is_italic }

pub fn Font.width(self, run: Run) -> Size {
  claim result == @exact_width(run)

  var thousandths = 0
  for char in run.text.chars {
    invariant thousandths + @sum_of_widths(_rest.chars.remaining(), run)
      == @sum_of_widths(run.text.chars.remaining(), run)

    thousandths += char_width(@face, @slants(run), char)
  }

  thousandths * @em / full_width
}

// The same width, for claims, whose sums can't overflow.
pub spec fn Font.exact_width(self, run: Run) -> Int {
  opaque
  @sum_of_widths(run.text.chars.remaining(), run) * @em / full_width
}

spec fn Font.sum_of_widths(self, chars: [Char], run: Run) -> Int {
  chars.sum(char => char_width(@face, @slants(run), char))
}

pub spec fn Font.exact_space(self) -> Int { @exact_width(Run { text: " " }) }

pub fn Font.space(self) -> Size { @width(Run { text: " " }) }

fn char_width(face: Typeface, is_italic: Bool, char: Char) -> Int {
  if takes_no_room(char) { return 0 }
  listed_width(face, is_italic, Int(char)) else guessed_width(char)
}

// A mark is set over its letter, and a soft hyphen or a direction mark isn't printed. Testing for
// ASCII first saves looking most characters up.
fn takes_no_room(char: Char) -> Bool {
  char > '~' and unicode.category(char) is :nonspacing_mark | :enclosing_mark | :format
}

fn listed_width(face: Typeface, is_italic: Bool, code: Int) -> Int? {
  match (face, is_italic) {
    (:times, false) => times_widths.get(code)
    (:times, true) => times_italic_widths.get(code)
    (:helvetica, false) => helvetica_widths.get(code)
    (:helvetica, true) => helvetica_italic_widths.get(code)
    (:courier, _) => none
  }
}

// The preview stretches each row to its measured width, so a poor guess can't cross a margin.
fn guessed_width(char: Char) -> Int {
  match char {
    '\u{2e80}'..='\u{10ffff}' => full_width
    else => typewriter_width
  }
}

// scripts/font_widths.py writes these files, and describes them.
fn read_widths(file: [u8]) -> Map<Int, Int> {
  var widths = Map<Int, Int>()
  text = file.utf8_lossy()
  for line in text.lines() {
    numbers = line.words().list().map(word => word.to_int() else panic("widths are numbers"))
    for offset, width in numbers[1..] { widths[numbers[0] + offset] = width }
  }

  widths
}
