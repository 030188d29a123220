// The screens in narrow windows.
import calls { Edit }
import test_tabs { css }
import server/scenarios
import ./account { joined, signed_in }
import ./closing
import ./drafts { save_draft }
import ./main { play }
import ./opening { open_ballot, plan_with }
import ./people { lead }
import ./results { vote_sharply }
import ./voting

test "a phone shows all of each average place" with scenarios, test_tabs {
  play(() => {
    (lena, voters) = (lead("lena"), ["ann", "bo", "cy", "di"].map(name => joined(name)))
    _ = open_ballot(lena)
    for voter in voters { vote_sharply(voter, [10, 22, 0]) }
    lena.send(Server.closing.close(1))

    tab = lena.open_tab("/ballots/1")
    tab.resize(360, 740)
    expect not tab.overflows_horizontally(css("#standings tbody tr"))
  })
}

// The table's heading row is left out, since its last sort button overhangs it at every width.
const boxes =
  "html, main, header, section, form, li, figure, figcaption, aside, tbody tr, td, .badge"

test "nothing spills out of its box on any screen, with the longest text that's allowed"
    with scenarios, test_tabs {
  set_time_limit(5m)
  play(() => {
    var longest = plan_with(6)
    (longest.question.title, longest.question.note) = ("W".repeat(100), "W".repeat(500))
    longest.question.words = "mmmmmmmmmo ".repeat(5)
    for i, edit version in longest.versions { version.label = "{"W".repeat(39)}{i}" }

    (admin, voters) = (signed_in("admin"), ["ann", "bo", "cy", "di"].map(name => joined(name)))
    _ = admin.send(Server.account.rename(Edit.of("Admin", "W".repeat(100))))
    (_, _, id) =
      (open_ballot(admin, longest), open_ballot(admin, longest), save_draft(admin, longest))
    for voter in voters { vote_sharply(voter, [0, 1, 2, 3, 4, 5]) }
    vote_sharply(admin, each([0, 1, 2, 3, 4, 5], [5, 4, 3, 2, 1, 0]))
    admin.send(Server.closing.close(1))
    admin.send(Server.voting.cast(2, [1, 2, 3, 4, 5, 6, 7], calls.Seen.of(List<Int>())))

    tab = admin.open_tab("/account")
    var spills = List<Text>()
    screens: List<Text> = ["/", "/ballots/1", "/ballots/2", "/drafts/{id}", "/people", "/account"]
    for screen in screens {
      tab.visit(screen)
      for width in [320, 360, 390, 600, 768, 780, 900, 1280] {
        tab.resize(width, 800)
        for box in boxes.split_text(", ") {
          if tab.count(css(box)) > 0 and tab.overflows_horizontally(css(box)) {
            spills.push("{box} on {screen} at {width}")
          }
        }

        if screen == "/ballots/1" {
          expect tab.bounding_box(css("table")).width < tab.bounding_box(css("#standings")).width
        }
      }
    }

    expect spills.join("; ") == ""
  })
}
