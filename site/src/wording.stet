// How numbers and sheets are written.
import ../../share/plan { Sheet }
import ../../src/ballots { Summary }

pub fn signed(number: Int) -> Text {
  if number > 0 { "+{number}" } else if number < 0 { "−{-number}" } else { "0" }
}

// No ballot has more than seven places.
pub fn ordinal(place: Int) -> Text {
  match place {
    1 => "1st"
    2 => "2nd"
    3 => "3rd"
    else => "{place}th"
  }
}

pub fn average(total: Int, voters: Int) -> Text { (F64(total) / F64(voters)).to_fixed(2) }

pub table sheet_name(sheet: Sheet) -> Str {
  :both    => "Both sizes"
  :text    => "Text"
  :display => "Display"
}

pub table figure_name(sheet: Sheet, number: Int) -> Text {
  :both    | _ => "Fig. {number}"
  :text    | _ => "T{number}"
  :display | _ => "D{number}"
}

// Keeps the ids of two sheets' results apart.
pub table id_prefix(sheet: Sheet) -> Literal {
  :both    => ""
  :text    => "text-"
  :display => "display-"
}

// Says which sheet something is about, if there are two.
pub fn about(sheet: Sheet, said: Str) -> Text {
  if sheet is :both { said } else { "{sheet_name(sheet)}: {said}" }
}

pub fn turnouts(ballot: Summary) -> Text {
  ballot.sheets.map(it => about(it.sheet, "{it.turnout} voted")).join(" · ")
}
