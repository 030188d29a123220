import calls { Edit }
import test_tabs { BrowserTab, css }
import server/scenarios { anonymous, checkpoint, kill, start }
import ./account { joined, mailed_code, signed_in }
import ./closing
import ./main { play }
import ./opening { open_ballot }
import ./people { id_of, lead }
import ./reset
import ./voting { casting }

fn roll_in(tab: BrowserTab) -> Text { tab.texts(css("#roll li")).join(", ") }

fn roll_of(number: Int) -> Text { roll_in(signed_in("Bo").open_tab("/ballots/{number}")) }

// Lena opens a ballot while Cy is invited and Di is disabled. Then Cy accepts, Di is enabled, Eve
// joins, and Ann renames herself Zoe.
fn open_and_change_members() {
  (admin, lena, _, ann, _) =
    (signed_in("admin"), lead("Lena"), joined("Bo"), joined("Ann"), joined("Di"))
  since = checkpoint()
  admin.send(Server.people.invite("Cy", "cy@example.com", :member))
  admin.send(Server.people.set_disabled(id_of(admin, "Di"), true))
  _ = open_ballot(lena)

  anonymous().send(Server.reset.set_password(mailed_code("cy", since), "a-password"))
  admin.send(Server.people.set_disabled(id_of(admin, "Di"), false))
  _ = joined("Eve")
  _ = ann.send(Server.account.rename(Edit.of("Ann", "Zoe")))
}

test "a roll reads as it did at opening, whatever happens next" with scenarios, test_tabs {
  play(() => {
    open_and_change_members()
    at_opening = "Admin, Ann, Bo, Cy (invited), Lena"
    expect roll_of(1) == at_opening

    signed_in("cy").send(casting([1, 2, 3, 4]))
    kill()
    start([])
    expect roll_of(1) == at_opening

    lena = signed_in("Lena")
    lena.send(Server.closing.close(1))
    tab = signed_in("Eve").open_tab("/ballots/1")
    expect roll_in(tab) == at_opening and not tab.received_text().contains("@example.com")
    expect roll_of(open_ballot(lena)) == "Admin, Bo, Cy, Di, Eve, Lena, Zoe"
  })
}

test "a roll is alphabetical whatever the case, accents or spaces, and lists both of two namesakes"
    with scenarios, test_tabs {
  play(() => {
    admin = signed_in("admin")
    for i, name in [" Zed", "Émile", "bo", "Eve", "bo", "Dag"] {
      admin.send(Server.people.invite(name, "guest{i}@example.com", :member))
    }

    tab = admin.open_tab("/ballots/{open_ballot(admin)}")
    expect roll_in(tab).replace(" (invited)", "") == "Admin, bo, bo, Dag, Émile, Eve, Zed"
  })
}

test "all of 120 people who are invited are on a roll, unless they're disabled"
    with scenarios, test_tabs {
  set_time_limit(5m)
  play(() => {
    admin = signed_in("admin")
    for i in 0..=120 {
      admin.send(Server.people.invite("Guest {i}", "g{i}@example.com", :member))
    }

    admin.send(Server.people.set_disabled(id_of(admin, "g0"), true))
    tab = admin.open_tab("/ballots/{open_ballot(admin)}")
    expect tab.texts(css("#roll li"))
      == [Text("Admin")] + List.filled_by(120, i => "Guest {i + 1} (invited)")
  })
}
