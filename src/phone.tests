// The screens in narrow windows.
import calls { Edit }
import test_tabs { BrowserTab, css }
import server/scenarios
import ../share/plan { Plan }
import ./account
import ./closing
import ./helpers/accounts { joined, lead, signed_in }
import ./helpers/ballot_calls { casting, open_ballot, save_draft, vote_by_eye }
import ./helpers/pages { rank }
import ./helpers/samples { by_size, plan_with }
import ./main { play }
import ./people

test "a phone shows all of each average place" with scenarios, test_tabs {
  play(() => {
    (lena, voters) = (lead("lena"), ["ann", "bo", "cy", "di"].map(name => joined(name)))
    _ = open_ballot(lena)
    for voter in voters { vote_by_eye(voter, 1, [10, 22, 0]) }
    lena.send(Server.closing.close(1))

    tab = lena.open_tab("/ballots/1")
    tab.resize(360, 740)
    expect not tab.overflows_horizontally(css("#standings tbody tr"))
  })
}

// The table's heading row is left out, since its last sort button overhangs it at every width.
const boxes =
  "html, main, header, section, form, li, figure, figcaption, aside, tbody tr, td, .badge"

fn longest_plan() -> Plan {
  var longest = plan_with(6)
  (longest.question.title, longest.question.note) = ("W".repeat(100), "W".repeat(500))
  longest.question.words = "mmmmmmmmmo ".repeat(5)
  for i, edit version in longest.versions { version.label = "{"W".repeat(39)}{i}" }
  longest
}

fn spills_in(tab: BrowserTab, selectors: Str) -> List<Text> {
  selectors.split_text(", ")
    .list()
    .filter(box => tab.count(css(box)) > 0 and tab.overflows_horizontally(css(box)))
    .map(box => Text(box))
}

test "nothing spills out of its box on any screen, with the longest text that's allowed"
    with scenarios, test_tabs {
  set_time_limit(5m)
  play(() => {
    longest = longest_plan()
    (admin, voters) = (signed_in("admin"), ["ann", "bo", "cy", "di"].map(name => joined(name)))
    _ = admin.send(Server.account.rename(Edit.of("Admin", "W".repeat(100))))
    (_, _, id) =
      (open_ballot(admin, longest), open_ballot(admin, longest), save_draft(admin, longest))
    for voter in voters { vote_by_eye(voter, 1, [0, 1, 2, 3, 4, 5]) }
    vote_by_eye(admin, 1, each([0, 1, 2, 3, 4, 5], [5, 4, 3, 2, 1, 0]))
    admin.send(Server.closing.close(1))
    admin.send(casting(2, [1, 2, 3, 4, 5, 6, 7]))

    tab = admin.open_tab("/account")
    var spills = List<Text>()
    screens: List<Text> = ["/", "/ballots/1", "/ballots/2", "/drafts/{id}", "/people", "/account"]
    for screen in screens {
      tab.visit(screen)
      for width in [320, 360, 390, 600, 768, 780, 900, 1280] {
        tab.resize(width, 800)
        spills += spills_in(tab, boxes).map(box => "{box} on {screen} at {width}")
        if screen == "/ballots/1" {
          expect tab.bounding_box(css("table")).width < tab.bounding_box(css("#standings")).width
        }
      }
    }

    expect spills.join("; ") == ""
  })
}

test "nothing spills out of either sheet, with the longest text that's allowed"
    with scenarios, test_tabs {
  set_time_limit(5m)
  sheet = each("text", "display")
  play(() => {
    admin = signed_in("admin")
    tab = admin.open_tab("/ballots/{open_ballot(admin, by_size(longest_plan()))}?sheet={sheet}")
    tab.click("Send a reminder")
    rank(tab, [1, 2])
    for width in [320, 390, 600, 900] {
      tab.resize(width, 800)
      expect spills_in(tab, "{boxes}, [role=tablist]") == []
    }
  })
}

test "nothing spills out of a result by size, with the longest text that's allowed"
    with scenarios, test_tabs {
  set_time_limit(5m)
  play(() => {
    (admin, voters) = (signed_in("admin"), ["ann", "bo", "cy"].map(name => joined(name)))
    _ = open_ballot(admin, by_size(longest_plan()))
    for i, voter in voters + [copy admin] {
      vote_by_eye(voter, 1, [0, 1, 2, 3, 4, 5], :text)
      vote_by_eye(voter, 1, if i == 0 { [0, 1, 2, 3, 4, 5] } else { [1, 0, 2, 3, 4, 5] }, :display)
    }

    admin.send(Server.closing.close(1))
    tab = admin.open_tab("/")
    for screen in ["/", "/ballots/1"] {
      tab.visit(screen)
      for width in [320, 390, 600, 900] {
        tab.resize(width, 800)
        expect spills_in(tab, "{boxes}, .plate") == []
      }
    }

    expect tab.count(css("#unbeaten li")) == 1
  })
}

test "the longest name fits in the question about deleting its invitation"
    with scenarios, test_tabs {
  play(() => {
    admin = signed_in("admin")
    admin.send(Server.people.invite("W".repeat(100), "di@example.com", :member))
    tab = admin.open_tab("/people")
    tab.resize(320, 800)
    tab.click("Delete di@example.com")
    expect tab.count(css("dialog")) == 1 and spills_in(tab, "dialog") == []
  })
}
