// Where in the editor something was typed.

// An entry's id, and a row of its text, counted from 1.
pub data Place { entry: Int, source: Int }

// The title counts as the row above the first.
pub const title_source = 0
