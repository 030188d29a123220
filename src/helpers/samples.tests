// Plans and rankings to test with. None of these needs a server.
import ../../share/design { Settings, Version }
import ../../share/plan { Plan, Question, first_plan }
import ../counting { Proof }

pub type VersionCount = Int where 2 <= it <= 6

pub fn titled(title: Str) -> Plan {
  var changed = first_plan()
  changed.question.title = title
  changed
}

// A version's overshoot is also its number.
pub fn plan_with(version_count: Size) -> Plan {
  versions = List.filled_by(version_count, i => Version {
    id: i,
    label: "Cut {i}",
    settings: Settings { overshoot: i },
  })

  Plan { ..first_plan(), versions }
}

pub fn by_size(wanted: Plan = first_plan()) -> Plan {
  Plan { ..wanted, question: Question { ..wanted.question, sizes: :apart } }
}

// Reads a ranking such as "B*AC", in which the star is the duplicate.
pub fn ranked(letters: Str) -> List<Proof> {
  letters.bytes.map(it => if it == '*' { Proof.duplicate } else { Proof.version(Int(it - 'A')) })
}

pub fn times(count: Size, letters: Str) -> List<Text> { List.filled(count, Text(letters)) }
