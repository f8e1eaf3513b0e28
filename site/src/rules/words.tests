import unicode

fn spelled(text: Str) -> List<Text> { read_words(text).map(word => plain_text([word])) }

fn italics(text: Str) -> List<Text> {
  joined(read_words(text)).filter(run => run.is_italic).map(run => run.text)
}

test "a gap inside a line keeps its size" {
  expect plain_text(read_words("hwæt    we gardena")) == "hwæt    we gardena"
  expect plain_text(read_words("a\tb ")) == "a    b"
}

test "a line can wrap after a dash or between ideographs, but not at a hyphen" {
  expect spelled("lost—found, well-worn—”") == ["lost—", "found,", "well-worn—”"]
  expect spelled("古池や、蛙") == ["古", "池", "や、", "蛙"]
  expect spelled("St\u{a0}Ives bay") == ["St\u{a0}Ives", "bay"]
}

test "a pair of stars makes italics" {
  expect italics("she said *not yet*, and un*done*") == ["not yet", "done"]
  expect plain_text(read_words("she said *not yet*, and")) == "she said not yet, and"
}

test "any other star is the poet's" {
  text = each("* * *", "2 * 3 * 4", "a note*", "*unclosed", "Lord B*** and Lady M***", "**", "*")
  expect plain_text(read_words(text)) == text
  expect italics(text).is_empty()
}

test "stars inside words don't pair with each other" {
  text = each("d*mn and bl*st", "5*3*2", "un*believ*able")
  expect plain_text(read_words(text)) == text and italics(text).is_empty()
}

test "one may still pair with a star at a word's edge, and Japanese has no edges" {
  (typed, printed, slanted) = each(
    ("un*done*", "undone", "done"),
    ("*Odyssey*s", "Odysseys", "Odyssey"),
    ("静かな*夜*に", "静かな夜に", "夜"),
    ("d*mn and bl*st *now*", "d*mn and bl*st now", "now"),
  )

  expect plain_text(read_words(typed)) == printed and italics(typed) == [slanted]
}

test "a backslash keeps a mark as it is, and otherwise stays itself" {
  expect plain_text(read_words(`\*sigh\* a\b \\ c\`)) == `*sigh* a\b \ c\`
}

test "text without marks reads back exactly, but for the kind of its spaces" (text: Text) {
  unmarked = text.replace("*", "").replace("\\", "")
  expect plain_text(read_words(unmarked)) == with_plain_spaces(unmarked).trim()
}

fn with_plain_spaces(text: Str) -> Text {
  chars = " {text} ".char_list()
  var plain = ""
  for at in 1..chars.size - 1 {
    is_alone = not is_a_space(chars[at - 1]) and not is_a_space(chars[at + 1])
    plain.add(match chars[at] {
      '\u{a0}' | '\u{2006}'..='\u{200a}' | '\u{202f}' if is_alone => "{chars[at]}"
      '\t' | '\u{2001}' | '\u{2003}' | '\u{3000}' => "    "
      '\u{2000}' | '\u{2002}' => "  "
      '\u{200b}' | '\u{2060}' | '\u{feff}' => ""
      else => if is_a_space(chars[at]) { " " } else { "{chars[at]}" }
    })
  }

  plain
}

fn is_a_space(char: Char) -> Bool { "{char}".is_blank() and char is not '\u{200c}' | '\u{200d}' }

test "nothing but marks and spaces is ever dropped" (text: Text) {
  expect without_marks(plain_text(read_words(text))) == without_marks(text)
}

fn without_marks(text: Str) -> List<Char> {
  text.char_list().filter(char => char is not '*' | '\\' and not is_a_space(char))
}

type Key = letter | space | star | backslash | step | section | tilde | dash | ideograph

// A stretch of a line as the poet means it, which may be in italics.
data Phrase { keys: List<Key>, is_italic: Bool }

test "escaped stars and backslashes all come back, in italics or out" (phrases: List<Phrase>) {
  var typed = "", meant = "", slanted = List<Text>()
  for phrase in phrases {
    keys = phrase.keys.map(key => ["a", " ", "*", `\`, ">", "#", "~", "—", "池"][Int(key)])
    escaped = keys.map(key => if `*\>#~`.contains(key) { `\` + key } else { key }).join("")
    star = if phrase.is_italic { "*" } else { "" }
    typed.add("{star}({escaped}){star},")
    meant.add("({keys.join("")}),")
    if phrase.is_italic { slanted.push("({keys.join("")})") }
  }

  expect plain_text(read_words(typed)) == meant
  expect italics(typed) == slanted
}

test "no combining mark is parted from what it's on" {
  for code in 0..0x10000 {
    char = Char.of(u32(code)) else continue
    if unicode.mark_category(char) is none { continue }
    for base in ["a", "—", "か", "池", "。"] { expect spelled("{base}{char}") == ["{base}{char}"] }
  }
}
