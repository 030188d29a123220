// How numbers are written.

pub fn signed(number: Int) -> Text {
  if number > 0 { "+{number}" } else if number < 0 { "−{-number}" } else { "0" }
}

// No ballot has more than seven places.
pub fn ordinal(place: Int) -> Text {
  match place {
    1 => "1st"
    2 => "2nd"
    3 => "3rd"
    else => "{place}th"
  }
}

pub fn average(total: Int, voters: Int) -> Text { (F64(total) / F64(voters)).to_fixed(2) }
