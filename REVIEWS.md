# Reviews

Still open are bugs 3, 4 and 5 of the first review, and bugs 1, 2 and 4 of the second. The others
are mended, and so are the points on Ctrl+Z and the PDF's black. The owner has settled those on a
`[new page]` in a short stanza and a row with only a page break, as README.md says.

## 2027-01-08, at eaf7e2c

I built the page and drove it in Chromium, with real keys, clicks and pastes. I found five bugs.
None loses saved work or changes a word.

### What I tried, and found sound

- 900 generated poems in 60 designs, with page marks, steps, headings and stage directions. A
  separate reader checked the printed sheets for words, line numbers, blank rows, split stanzas,
  turns, the marks' notes, spreads and contents. Each "cure them all" that was offered did so.
- PDFs at 11 sizes, two tabs, full storage, a kept book cut short, text files with odd line endings,
  Ctrl+Z across poems, the links in Forced wraps, and a phone's width.
- 300 poems, a poem of 10,000 lines, 3,000 wraps, 1,000 marks and 50,000 words of prose. A key took
  half a second at most, and the slowest PDF took 22 seconds.

### Bugs, worst first

Each has the default design, with 30 rows to a page. Poems have the title "A" and short lines.

**1. A line that ends with an opening bracket indents the rest of the poem.**
- Input: in an empty poem, type `and the moon [`, Enter, `rose over [`, Enter, `the sea`. Verse
  fragments mark their gaps in this way. `(` and `{` do the same.
- Right: all three lines are at the margin. The editor typed no indent, and the brief says that the
  poet's indents are preserved.
- Seen: line 2 gets two spaces and line 3 gets four, and they're set one and two ems in. Later lines
  keep the four, even in the next stanza.

**2. A date under a stanza is sent to the next page, though there's room for it.**
- Input: 12 lines, `~ May 1999`, a blank row, `# II` and 18 lines.
- Right: the date is under line 12 on page 4, where it was typed. README.md offers `~` for a date,
  and says that a page is turned only for want of room.
- Seen: page 4 ends at line 12, with 16 rows free. "May 1999" is at the top of page 5, above "II",
  where it reads as that section's date. There's no Page note.

**3. A line wraps after an em dash only if a letter from A to Z comes next.**
- Input: `тишина—одиночество—воспоминание—бесконечность—возвращение—прощание—тишина`.
- Right: it wraps after a dash, as `silence—solitude—remembrance—…` does. README.md says that a line
  wraps after an em dash, and that no word wraps while there's room for it.
- Seen: it's squeezed onto one row, and flagged "A word is squeezed to fit".
- English has it too. In `The long evening light goes over the water and she said—“unremembered”`,
  "said—" goes down to the wrap, though it stays on the first row without the quotation marks.
- Likewise, `「あ」「い」` eight times over is squeezed, and not wrapped between its phrases.

**4. Undoing two removals can change the order of the poems.**
- Input: a book has A, B, C and D. Remove B, and then C. Press Undo on "Removed B.", and then on
  "Removed C."
- Right: A, B, C, D, since both removals were undone.
- Seen: A, C, B, D, with no warning. Undoing C first gives the right order.

**5. A Page note gives a false reason for a title that's alone on its page.**
- Input: `~ for Ann`, a blank row and 27 lines.
- Right: if the dedication goes over to stay with its stanza, the note says that.
- Seen: page 4 has only the title, with 29 rows free. The note says "A heading of A ends the page,
  since there’s no room for the heading or epigraph under it." That epigraph is one row.

### For the owner to decide

I saw each of these. They look deliberate, or README.md names them, but they could hurt.

- **A `[new page]` inside a stanza that fits a page makes no turn.** That includes a mark typed in
  place of the blank row between two stanzas of 14 lines, which then print as one stanza of 28. A
  Page note says why. This is README.md's first question.
- **Two footnote stars pair as italics, and both vanish.** The prose `First printed in Salt*, and
  then in Ambit*.` prints with no stars and no warning. So does verse. A backslash keeps them.
- **A pasted page break on a row of its own becomes a stanza break.** That's a line, a row with only
  a form feed, and a line. A test asks for this, but README.md says that a page break never makes a
  blank row.
- **Undo of a removal outlives its book.** Remove a poem, open another book, and press Undo. The
  poem goes into that other book. A cure's Undo is refused in the same case.
- **Guessed widths distort a whole row.** In `a 👨‍👩‍👧 b`, the letters are stretched too, with no flag.
  Arabic is drawn too wide. A long Thai line with no spaces is squeezed, and flagged.
- **The contents pass the bottom margin on a page of one row,** as at a height of 90 mm, with 35 mm
  margins and 18 pt type at 200%. They stay on the paper.

## 2027-01-08, at 4c255b5

A second look at the same code, in Chromium, where the review above didn't go. I found four more
bugs. None loses saved work. The five above are still open.

### What I tried, and found sound

- 120 generated books with prose, parts and front pages, each in its own design, 4,003 pages in all.
  A separate reader checked the printed sheets for every word in order, margins, page numbers, the
  contents, the side of each part and the multiple.
- Tab, Shift+Tab and Enter around indents, an input method, odd numbers in Design, dragging an entry,
  sorting Forced wraps, two cures in a row, and clicks in the preview on verse, prose and parts.
- Going Back to the page, and waking a frozen tab, after another tab's edit. Another tab's save while
  this one has changes that it couldn't keep. A PDF in dark mode, with a toast and a menu open.
- Text files that are empty, in UTF-16 or Latin-1, begin with a byte order mark, or are added twice.
  Adding 300 files at once worked, in 38 seconds.

### Bugs, worst first

Each begins with the default design and one empty poem. A long poem's lines are
`and the long light goes over the water 1`, and so on.

**1. One page break in a long pasted poem freezes the page.**
- Input: paste 3,000 lines that have one form feed, before line 31, as text taken from a PDF may.
- Right: about a second. The same paste takes that without the form feed, and so does the same text
  with it, when it's added as a file.
- Seen: the page is frozen for 98 seconds, though the text then comes out right. 1,000 lines take
  14 seconds, against 0.4. They take 12 if their breaks are a word processor's (U+000B).

**2. Indenting a long poem freezes the page.**
- Input: in a poem of 3,000 lines, press Ctrl+A and then Tab.
- Right: about a second, as it takes to paste the whole poem.
- Seen: the page is frozen for 98 seconds. 1,000 lines take 13.

**3. A page break at either end of a paste is lost, and two lines become one.**
- Input: paste `the last line`. Then paste a form feed followed by `the next line`, as when a poem is
  copied a page at a time. It's the same if the form feed ends the first paste.
- Right: two lines, as when it's all pasted at once. README.md says that a page break in pasted text
  parts two lines, and the brief says that words and line breaks are never altered.
- Seen: one line, `the last linethe next line`, with no warning.

**4. A book's title with a wide word is squeezed, and not set smaller.**
- Input: choose A format, and give the book the title `CORRESPONDENCES`.
- Right: smaller type. README.md says "The title page is set in smaller type if it wouldn't fit", and
  doesn't list it among the pages where a word is squeezed with no note.
- Seen: it stays at 24.2 pt, with its letters narrowed to 91%. Neither list says so. In B format,
  `Mother-of-Pearl-and-Other-Poems` is narrowed to 80%.

### For the owner to decide

- **A look at Design ends Ctrl+Z.** Select a whole poem, type `x` by mistake, choose Design and then
  Poems. Ctrl+Z does nothing, and the kept book has only `x`. Narrowing the window to 900 pixels does
  the same. Nothing else brings the poem back but a saved copy.
- **Thin spaces stretch their row's letters.** They get a guessed width, as README.md allows, but
  they're ordinary in French and around dashes. `« Oui ? »` with narrow no-break spaces (U+202F) is
  drawn 43% too wide, and `I — I` with hair spaces 60%, with no flag.
- **After a badge, a click puts the caret in the wrong place.** README.md says only that it's drawn too
  far left. In a row with a soft hyphen, a zero-width space or a direction mark, a click before the
  last word put the caret after it, so a correction would land there.
- **The PDF's text isn't black.** It's the preview's brown-black, RGB 30, 26, 22, and line numbers are
  a warm gray. A printer who wants one black ink may have to convert it.
