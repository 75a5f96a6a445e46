// Lengths and areas are whole millimetres and square millimetres, so that pieces add up exactly.
// People read and write them in metres.
import decimal

// This is 1,000 km. It keeps every area, and the sum of two, within an Int.
pub const max_length = 1_000_000_000
pub const max_area = max_length * max_length

pub type Length = Int where 0 <= it <= max_length
pub type Area = Int where 0 <= it <= max_area

// The decimal places between a metre and a Length's unit, and a square metre and an Area's.
pub const length_places = 3
pub const area_places = 6

pub fn metres(millimetres: Int) -> Text {
  decimal.text(millimetres, length_places).without_trailing_zeros()
}

pub fn square_metres(square_millimetres: i128) -> Text {
  decimal.text(square_millimetres, area_places).without_trailing_zeros()
}

expect metres(12_000) == "12" and metres(1500) == "1.5" and metres(0) == "0"
expect square_metres(100_000_000) == "100" and square_metres(1) == "0.000001"
