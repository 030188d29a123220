// Nothing that a lead does on the bench is lost.
import test_tabs { BrowserTab, css }
import server/scenarios { wait }
import ./drafts
import ./helpers/accounts { sign_in_by_form, signed_in }
import ./helpers/pages { labels, new_bench }
import ./main { play }

fn on_bench(tab: BrowserTab) -> List<Text> {
  var fields: List<Text> = ["Question", "Letter on trial", "Note to members", "Test words"]
  for number in 1..=tab.count(css(".plate")) {
    fields += ["Label", "Overshoot", "Width", "Spacing"].map(it => "{it} of version {number}")
  }

  fields.map(it => tab.value(it))
}

fn on_server() -> List<Text> {
  saved = signed_in("lena").send(Server.drafts.mine())[0].plan
  asked = saved.question
  var values: List<Text> = [asked.title, asked.letter.name, asked.note, asked.words]
  for version in saved.versions {
    it = version.settings
    values += [version.label, "{it.overshoot}", "{it.width}", "{it.spacing}"]
  }

  values
}

test "a draft is called saved, or offered for opening, exactly when it's what the bench shows"
    with scenarios, test_tabs {
  set_time_limit(5m)
  (button, success) =
    each(("Save draft", "The draft is saved."), ("Save and open…", "Open the ballot"))

  // A form that's being sent takes no keys or presses, which leaves these.
  (field, value) = each(
    ("Letter on trial", "c"),
    ("Overshoot of version 1", "33"),
    ("Width of version 2", "93"),
    ("Spacing of version 3", "-4"),
  )

  play(() => {
    tab = new_bench()
    tab.set_network(each(:late_request(1500ms), :late_reply(1500ms)))
    tab.click(button)
    tab.type(field, value)
    wait(3s)
    expect tab.value(field) == value
    expect tab.is_visible(success) == (on_server() == on_bench(tab))

    tab.click(button)
    expect tab.is_visible(success) and on_server() == on_bench(tab)
  })
}

test "a slider survives a reload after a version has been removed" with scenarios, test_tabs {
  play(() => {
    tab = new_bench()
    tab.click("Remove version 1")
    tab.type("Overshoot of version 1", "33")
    tab.reload()
    expect tab.value("Label of version 1") == "House"
      and tab.value("Overshoot of version 1") == "33"
  })
}

test "every field survives a reload, whichever versions have come or gone"
    with scenarios, test_tabs {
  set_time_limit(5m)
  play(() => {
    tab = new_bench()
    if each(false, true) { tab.click("Add a version") }
    if each(false, true) { tab.click("Remove version 2") }
    tab.type("Question", "Rounder?")
    tab.type("Letter on trial", "c")
    tab.type("Note to members", "Squint.")
    tab.type("Test words", "coin")
    for number in 1..=tab.count(css(".plate")) {
      tab.type("Label of version {number}", "Cut {number}")
      tab.type("Overshoot of version {number}", "{30 + number}")
      tab.type("Width of version {number}", "{90 + number}")
      tab.type("Spacing of version {number}", "{-number}")
    }

    made = on_bench(tab)
    tab.reload()
    expect on_bench(tab) == made
    tab.click("Save draft")
    expect on_server() == made
  })
}

test "unsaved work doesn't stay on a computer after a sign-out" with scenarios, test_tabs {
  play(() => {
    tab = new_bench()
    tab.set_allowed(:dialogs, true)
    tab.type("Label of version 1", "Mine")
    tab.click("Account menu")
    tab.click("Sign out")
    sign_in_by_form(tab, "lena", "a-password")
    tab.click("How far should the o overshoot?")
    expect tab.value("Label of version 1") == "Flat" and not tab.screen().contains("Mine")
    expect tab.stored_keys(:unsent).is_empty()
  })
}

// A lead may type a label that the bench would suggest, in any spelling.
type Number = Int where 1 <= it <= 9
type Spelling = plain | lower_case | spaced | blank
type Edit = add | remove(Number) | relabel(Number, Spelling)
type Edits = List<Edit> where it.size <= 8

table spell(number: Int, spelling: Spelling) -> Text {
  _ | :plain      => "Version {number}"
  _ | :lower_case => "version {number}"
  _ | :spaced     => " VERSION  {number} "
  _ | :blank      => ""
}

fn as_read(label: Str) -> Text { label.lower_ascii().replace(" ", "") }

test "a new version's label reads like no other on the bench, which stay as they were" (
  edits: Edits,
) with scenarios, test_tabs {
  set_time_limit(5m)
  play(() => {
    tab = new_bench()
    for i, change in edits + [Edit.add] {
      before = labels(tab)
      match change {
        :add => if before.size < 6 {
          tab.click("Add a version")
          after = labels(tab)
          expect after[..before.size] == before and not after[before.size].is_blank()
          expect before.all(it => as_read(it) != as_read(after[before.size]))
        }
        :remove(number) => if before.size > 2 {
          tab.click("Remove version {1 + number % before.size}")
        }
        :relabel(number, spelling) => {
          tab.type("Label of version {1 + i % before.size}", spell(number, spelling))
        }
      }
    }
  })
}
