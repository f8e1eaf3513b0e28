import unicode

fn reading(text: Str) -> Text {
  read_letters(text).map(it => shown(it.char, it.is_italic)).join("")
}

fn shown(char: Char, is_italic: Bool) -> Text {
  if is_italic { "({char})" } else { "{char}" }
}

// A slow reader, which swaps each escape for a stand-in and then looks back from each star.
fn plain_reading(text: Str) -> Text {
  stand_ins = text.replace(`\\`, "B").replace(`\*`, "S").replace(`\>`, "G")
  chars = " {stand_ins} ".char_list()
  lone = List.filled_by(chars.size, at => at).filter(at => {
    chars[at] == '*' and chars[at - 1] != '*' and chars[at + 1] != '*'
  })

  // Of these lines' characters, only "a" is a letter.
  inner = lone.filter(at => chars[at - 1] == 'a' and chars[at + 1] == 'a')
  var pairs = List<(Int, Int)>()
  for close in lone.filter(at => chars[at - 1] != ' ') {
    after = pairs.last()?.1 else 0
    if lone.last_where(at => after < at < close and chars[at + 1] != ' ') is some(open) {
      if not (inner.has(open) and inner.has(close)) { pairs.push((open, close)) }
    }
  }

  var read = ""
  for at in 1..chars.size - 1 {
    if pairs.any(((open, close)) => at == open or at == close) { continue }
    char: Char = match chars[at] {
      'B' => '\\'
      'S' => '*'
      'G' => '>'
      else => chars[at]
    }

    read.add(shown(char, pairs.any(((open, close)) => open < at < close)))
  }

  read
}

test reading {
  `*a a* a`     => "(a)( )(a) a"
  `*a *a*`      => "*a (a)"
  `*a* a* *a`   => "(a) a* *a"
  `*a * a*`     => "(a)( )(*)( )(a)"
  `**a** *a**`  => "**a** *a**"
  `*\**`        => "(*)"
  `\\*a*`       => `\(a)`
  `\\\*a* \a \` => `\*a* \a \`
  `a*a*a*`      => "a*a(a)"
  `*a*a a*`     => "(a)a a*"
  `*a\*a a*`    => "(a)(*)(a)( )(a)"
  `\#\~\>`      => "#~>"
}

test "every short line of stars, backslashes and spaces reads as it does the slow way" {
  var lines: List<Text> = [""]
  for _ in 0..6 {
    lines = lines.flat_map(line => ["a", " ", "*", `\`, ">"].map(char => line + char))
    for line in lines { expect (line, reading(line)) == (line, plain_reading(line)) }
  }
}

type Key = letter | space | star | backslash

test "a long line of them reads as it does the slow way too" (keys: List<Key>) {
  line = keys.map(key => ["a", " ", "*", `\`][Int(key)]).join("")
  expect reading(line) == plain_reading(line)
}

test "two stars are both kept between letters or digits, unless those are Chinese or Japanese" {
  for code in 0x80..0x40000 {
    char = Char.of(u32(code)) else continue
    if not unicode.is_printable(char) or unicode.is_default_ignorable(char) { continue }
    script = unicode.script(char)

    // A letter that several scripts share could be either.
    if script is :common | :inherited and unicode.is_word_char(char) { continue }
    is_kept = unicode.is_word_char(char) and script is not :han | :hiragana | :katakana | :bopomofo
    if unicode.category(char) == :other_number { continue }
    expect (code, read_letters("{char}*{char}*{char}").size) == (code, if is_kept { 5 } else { 3 })
  }
}

test "an accent counts with its letter, and a Japanese mark or an emoji's doesn't" {
  kept = each("e\u{301}", "שָׁ", "की", "٣", "x²", "ʻa")
  expect reading("{kept}*a*a") == "{kept}*a*a"
  for other in ["ー", "々", "ｰ", "か\u{3099}", "葛\u{e0100}", "❤\u{fe0f}", "-", "_", "’"] {
    expect reading("{other}*a*a") == "{other}(a)a"
  }
}
