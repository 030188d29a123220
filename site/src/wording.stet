// How numbers, names and sheets are written.
import ../../share/plan { Sheet }
import ../../src/ballots { Summary }

pub fn signed(number: Int) -> Text {
  if number > 0 { "+{number}" } else if number < 0 { "−{-number}" } else { "0" }
}

// No ballot has more than seven places.
pub fn ordinal(place: Int) -> Text {
  match place {
    1 => "1st"
    2 => "2nd"
    3 => "3rd"
    else => "{place}th"
  }
}

pub fn average(total: Int, voters: Int) -> Text { (F64(total) / F64(voters)).to_fixed(2) }

// A person's name or a version's label, for a line that has other text in it. One that may run
// right to left is put in a Unicode isolate, so that it can't move what's around it. A <bdi>
// wouldn't do, since a name can have characters that end one early, or keep it open.
pub fn isolated(name: Str) -> Text {
  var inside = "", may_turn = false
  for c in name.chars {
    if c >= first_right_to_left { may_turn = true }
    match c {
      '\u{2066}'..='\u{2069}' => {}  // These open and close isolates.
      // These end them.
      '\n' | '\r' | '\u{1c}'..='\u{1e}' | '\u{85}' | '\u{2029}' => inside.push(' ')
      else => inside.push_char(c)
    }
  }

  if may_turn { "\u{2068}{inside}\u{2069}" } else { inside }
}

// No earlier character runs right to left, or sets a direction.
const first_right_to_left: Char = '\u{590}'

expect isolated("Émile Zoë") == "Émile Zoë"
expect isolated("\u{2069}דנה\nכהן") == "\u{2068}דנה כהן\u{2069}"

pub table sheet_name(sheet: Sheet) -> Str {
  :both    => "Both sizes"
  :text    => "Text"
  :display => "Display"
}

pub table figure_name(sheet: Sheet, number: Int) -> Text {
  :both    | _ => "Fig. {number}"
  :text    | _ => "T{number}"
  :display | _ => "D{number}"
}

// The caption of a sheet's standings.
pub table table_name(sheet: Sheet) -> Str {
  :both or :text => "Table 1"
  :display       => "Table 2"
}

// Keeps the ids of two sheets' results apart.
pub table id_prefix(sheet: Sheet) -> Literal {
  :both    => ""
  :text    => "text-"
  :display => "display-"
}

// Says which sheet something is about, if there are two.
pub fn about(sheet: Sheet, said: Str) -> Text {
  if sheet is :both { said } else { "{sheet_name(sheet)}: {said}" }
}

pub fn turnouts(ballot: Summary) -> Text {
  ballot.sheets.map(it => about(it.sheet, "{it.turnout} voted")).join(" · ")
}
