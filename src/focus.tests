// Someone who uses the keyboard never loses their place.
import test_tabs { BrowserTab, css }
import server/scenarios { wait }
import ./helpers/accounts { invite, lead, signed_in }
import ./helpers/ballot_calls { cast_by, casting, open_ballot, save_draft }
import ./helpers/pages { progress, rank, slip }
import ./helpers/samples { by_size, plan_with }
import ./main { play }

fn is_focus_within(tab: BrowserTab, element: Str) -> Bool {
  tab.count(css("{element}:focus, {element} :focus")) == 1
}

test "casting by keyboard leaves the focus on the slip, where Enter changes nothing"
    with scenarios, test_tabs {
  play(() => {
    lena = lead("lena")
    tab = lena.open_tab("/ballots/{open_ballot(lena)}")
    rank(tab, [3, 1, 4, 2])
    tab.press_in("Cast ballot", "enter")
    wait(1s)
    expect progress(tab).contains("is cast") and is_focus_within(tab, ".slip")

    tab.press("enter")
    expect progress(tab).contains("is cast") and slip(tab) == "Fig. 3, Fig. 1, Fig. 4, Fig. 2"
    expect cast_by(lena, 1) == [3, 1, 4, 2]
  })
}

test "each button of a slip keeps the focus there, where another Enter doesn't clear the ranking"
    with scenarios, test_tabs {
  set_time_limit(5m)
  (has_voted, button) = each(
    (false, "Cast ballot"),
    (false, "Start over"),
    (true, "Cast ballot"),
    (true, "Undo changes"),
  )

  play(() => {
    admin = signed_in("admin")
    _ = open_ballot(admin, plan_with(2))
    if has_voted { admin.send(casting(1, [1, 2, 3])) }
    tab = admin.open_tab("/ballots/1")
    rank(tab, if has_voted { [1, 1] } else { [2, 3, 1] })
    if button == "Cast ballot" {
      tab.set_network(each(:ok, :late_reply(1500ms), :lost_reply(1)))
    }

    tab.press_in(button, "enter")
    wait(10s)
    expect is_focus_within(tab, ".slip")

    (shown, saved) = (slip(tab), cast_by(admin, 1))
    tab.press("enter")
    expect slip(tab) == shown and cast_by(admin, 1) == saved
    expect is_focus_within(tab, ".slip")
  })
}

test "both sheets can be cast by keyboard" with scenarios, test_tabs {
  play(() => {
    lena = lead("lena")
    tab = lena.open_tab("/ballots/{open_ballot(lena, by_size(plan_with(2)))}")
    for (letter, other) in [("T", "Display"), ("D", "Text")] {
      for i, place in ["1st", "2nd", "3rd"] {
        tab.press_in("{letter}{3 - i}: Rank {place}", "enter")
      }

      tab.press_in("Cast ballot", "enter")
      wait(1s)
      expect is_focus_within(tab, ".slip")
      tab.press_in("Go to {other}", "enter")
      expect tab.texts(css("[role=tab][aria-selected=true]:focus b")) == [other]
    }

    tab.press("right")
    expect slip(tab) == "D3, D2, D1"
    expect cast_by(lena, 1, :text) == [3, 2, 1] and cast_by(lena, 1, :display) == [3, 2, 1]
  })
}

test "no other button that goes away, or is disabled, takes the focus with it"
    with scenarios, test_tabs {
  set_time_limit(5m)
  play(() => {
    admin = signed_in("admin")
    _ = invite("Ann")
    (ballot, bench) = ("/ballots/{open_ballot(admin)}", "/drafts/{save_draft(admin, plan_with(5))}")
    runs: List<(Text, List<Text>)> = [
      (ballot, ["Close the ballot…", "Keep it open", "Close the ballot…", "Close it"]),
      (bench, ["Save draft", "Save and open…", "Not yet", "Add a version"]),
      (bench, [5, 1, 1, 1].map(it => "Remove version {it}")),
      ("/people", ["Make ann@example.com lead", "Disable ann@example.com"]),
      ("/people", ["Delete ann@example.com", "Keep it", "Delete ann@example.com", "Delete it"]),
    ]

    var dropped = List<Text>()
    tab = admin.open_tab("/")
    tab.set_allowed(:dialogs, true)
    for (screen, buttons) in runs {
      tab.visit(screen)
      for button in buttons {
        tab.press_in(button, "enter")
        wait(1s)
        if not is_focus_within(tab, "body *") { dropped.push(button) }
      }
    }

    expect dropped.join("; ") == ""
  })
}
