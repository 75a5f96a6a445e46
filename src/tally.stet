// What one exemption takes off one plot's floor area.
import big { Integer }
import ./fraction { Fraction }
import ./measure { area_places }

// It's in square millimetres. A formula can come to any size, and so can this.
pub type Cap = Integer where it.sign() >= 0

pub data Tally {
  labels: List<Text>,
  cap: Cap?,
  built: i128 = 0,  // the area that's built with those labels
}

// Rounds down to a square millimetre. A negative cap is 0.
pub fn cap_of(square_metres: Fraction) -> Cap {
  spec top = max(0, square_metres.top()) * 1_000_000
  claim result.value() * square_metres.bottom()
    <= top
    < (result.value() + 1) * square_metres.bottom()

  if square_metres.sign() < 0 { return Integer.from_int(0) }
  square_metres.to_any_units(area_places, :down)
}

// In square metres, as `measure.square_metres` writes smaller areas.
pub fn cap_text(cap: Cap) -> Text {
  digits = cap.decimal().pad_start(area_places + 1, '0')
  point = digits.size - area_places
  "{digits[..point]}.{digits[point..]}".without_trailing_zeros()
}

// The area that's built with its labels, or its cap if that's less.
pub spec fn taken_off(tally: Tally) -> Int {
  if tally.cap is some(cap) and cap.value() < tally.built { cap.value() } else { tally.built }
}

pub fn Tally.exempt(self) -> i128 {
  claim result == taken_off(self)

  // Nothing that's built can reach a cap that's too large for an i128.
  if @cap?.to_i128() is some(cap) { min(@built, cap) } else { @built }
}

// They differ only in what has been built.
pub spec fn have_same_terms(tallies: [Tally], others: [Tally]) -> Bool {
  tallies.size == others.size and every at, one in tallies {
    one.labels == others[at].labels and one.cap == others[at].cap
  }
}
