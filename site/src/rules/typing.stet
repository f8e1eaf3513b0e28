// What Enter puts in a field.
import ./spaces { space_of }
import ./verse { split_indent }

// A field's text on each side of its selection.
pub data Around { before: Text, after: Text }

fn Around.row_before(self) -> Str {
  (first, last) = @before.cut_last('\n')
  last else first
}

// A line break, and the row's own indent. Spaces of no width are left behind.
pub fn new_row(around: Around) -> Text {
  row = around.row_before()
  var added = "\n"
  for char in row.trim_suffix(split_indent(row).1).chars {
    if space_of(char)?.indent != 0 { added.push_char(char) }
  }

  added
}
