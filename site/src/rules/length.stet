// Every length in a book is a whole number of micrometers. Millimeters and inches are both exact in
// those, and whether a line fits never depends on how a fraction was rounded.

pub type Length = Int
pub type Tenths = Decimal(1)

pub const millimeter = 1000
const inch = 25_400
const points_in_inch = 72

pub fn whole(count: Int) -> Tenths { Tenths.units(count * 10) }

pub fn from_millimeters(amount: Tenths) -> Length { amount.units * millimeter / 10 }
pub fn from_points(amount: Tenths) -> Length { amount.units * inch / (points_in_inch * 10) }

pub fn to_points(length: Length) -> F64 { F64(length * points_in_inch) / F64(inch) }

pub fn tenths_text(amount: Tenths) -> Text { amount.text().without_trailing_zeros() }

// These two round up, so that a page of the stated width is always wide enough.
pub fn whole_millimeters(length: Length) -> Int { length.ceil_div(millimeter) }

pub fn inches_text(length: Length) -> Text {
  hundredths = (length * 100).ceil_div(inch)
  "{hundredths / 100}.{(hundredths % 100).zero_pad(2)}"
}

expect from_points(72) == from_millimeters(25.4) and to_points(inch) == 72.0
expect whole_millimeters(129_000) == 129 and whole_millimeters(129_001) == 130
expect inches_text(152_400) == "6.00" and inches_text(152_401) == "6.01"
expect tenths_text(110) == "110" and tenths_text(139.7) == "139.7"
