import calls { Edit, Seen }
import tasks
import test_tabs { BrowserTab, css }
import server/scenarios { anonymous, kill, start, wait }
import ../share/plan { first_plan }
import ./account
import ./ballots
import ./closing
import ./helpers/accounts { accept_invitation, id_of, invite, joined, lead, signed_in }
import ./helpers/ballot_calls { casting, open_ballot, save_draft, turnouts, vote_by_eye }
import ./helpers/pages { new_bench }
import ./main { play }
import ./opening
import ./people

fn roll_in(tab: BrowserTab) -> Text { tab.texts(css("#roll li")).join(", ") }

fn roll_of(number: Int) -> Text { roll_in(signed_in("Bo").open_tab("/ballots/{number}")) }

// Lena opens a ballot while Cy is invited and Di is disabled. Then Cy accepts, Di is enabled, Eve
// joins, and Ann renames herself Zoe.
fn open_and_change_members() {
  (admin, lena, _, ann, _) =
    (signed_in("admin"), lead("Lena"), joined("Bo"), joined("Ann"), joined("Di"))
  code = invite("Cy")
  admin.send(Server.people.set_disabled(id_of(admin, "Di"), true))
  _ = open_ballot(lena)

  accept_invitation(code)
  admin.send(Server.people.set_disabled(id_of(admin, "Di"), false))
  _ = joined("Eve")
  _ = ann.send(Server.account.rename(Edit.of("Ann", "Zoe")))
}

test "a roll reads as it did at opening, whatever happens next" with scenarios, test_tabs {
  play(() => {
    open_and_change_members()
    at_opening = "Admin, Ann, Bo, Cy (invited), Lena"
    expect roll_of(1) == at_opening

    signed_in("cy").send(casting(1, [1, 2, 3, 4]))
    kill()
    start([])
    expect roll_of(1) == at_opening

    lena = signed_in("Lena")
    lena.send(Server.closing.close(1))
    tab = signed_in("Eve").open_tab("/ballots/1")
    expect roll_in(tab) == at_opening and not tab.received_text().contains("@example.com")
    expect roll_of(open_ballot(lena)) == "Admin, Bo, Cy, Di, Eve, Lena, Zoe"
  })
}

test "only those on the roll can cast, even without the page" with scenarios {
  play(() => {
    open_and_change_members()
    for name in ["Cy", "Ann"] { signed_in(name).send(casting(1, [1, 2, 3, 4])) }
    for name in ["Di", "Eve"] {
      expect signed_in(name).send(casting(1, [1, 2, 3, 4])) fails e and e.kind is :forbidden
    }

    expect turnouts(signed_in("Eve"), 1) == [2]
  })
}

test "someone who isn't on the roll is told so, and can look, and read the result"
    with scenarios, test_tabs {
  play(() => {
    open_and_change_members()
    tab = signed_in(each("Di", "Eve")).open_tab("/")
    expect tab.texts(css("#open .badge")) == ["You aren't on its roll"]
    tab.click("How far should the o overshoot?")
    expect tab.has_text(
      css("#onlooker"),
      "can't vote in this ballot, because you aren't on its roll",
    )
    expect tab.count(css(".plate")) == 4 and tab.count(css(".place, .slip")) == 0

    for name in ["Ann", "Bo", "Cy", "Lena"] { vote_by_eye(signed_in(name), 1, [10, 22, 0]) }
    signed_in("Lena").send(Server.closing.close(1))
    wait(15s)
    expect tab.is_visible("House wins")
  })
}

test "someone who is disabled later stays on the roll, and their ranking counts"
    with scenarios, test_tabs {
  play(() => {
    open_and_change_members()
    admin = signed_in("admin")
    for name in ["Ann", "Bo", "Cy", "Lena"] { signed_in(name).send(casting(1, [1, 2, 3, 4])) }
    admin.send(Server.people.set_disabled(id_of(admin, "Ann"), true))
    admin.send(Server.closing.close(1))
    expect admin.send(Server.ballots.summary(1)).sheets[0].count?.voters == 4
    expect roll_of(1) == "Admin, Ann, Bo, Cy (invited), Lena"
  })
}

test "a place on the roll survives a second invitation, but not a deleted one" with scenarios {
  play(() => {
    admin = signed_in("admin")
    for name in ["ann", "bo"] { _ = invite(name) }
    _ = open_ballot(admin)
    wait(1h)
    admin.send(Server.people.withdraw(id_of(admin, "bo"), [1]))
    joined("ann").send(casting(1, [1, 2, 3, 4]))
    expect joined("bo").send(casting(1, [1, 2, 3, 4])) fails e and e.kind is :forbidden
    expect admin.send(Server.rolls.of_ballot(1))?.size == 3
  })
}

test "someone who is enabled just as a ballot opens can vote exactly if the roll names them"
    with scenarios {
  play(() => {
    (admin, lena, _) = (signed_in("admin"), lead("Lena"), joined("Di"))
    di = id_of(admin, "Di")
    admin.send(Server.people.set_disabled(di, true))
    opening = Server.opening.open(save_draft(lena, first_plan()), Seen.of(first_plan()), none)
    enabling = Server.people.set_disabled(di, false)
    simulate(only: [], () => {
      _ = tasks.map_index(2, i => if i == 0 {
        lena.post_call(opening)
      } else {
        admin.post_call(enabling)
      })

      is_named = (lena.send(Server.rolls.of_ballot(1)) else never).any(it => it.name == "Di")
      expect signed_in("Di").post_call(casting(1, [1, 2, 3, 4])).status()
        == (if is_named { 200 } else { 403 })
    })
  })
}

test "a roll is alphabetical whatever the case, accents or spaces, and lists both of two namesakes"
    with scenarios, test_tabs {
  play(() => {
    admin = signed_in("admin")
    for i, name in [" Zed", "Émile", "bo", "Eve", "bo", "Dag"] {
      admin.send(Server.people.invite(name, "guest{i}@example.com", :member))
    }

    tab = admin.open_tab("/ballots/{open_ballot(admin)}")
    expect roll_in(tab).replace(" (invited)", "") == "Admin, bo, bo, Dag, Émile, Eve, Zed"
  })
}

test "all of 120 people who are invited are on a roll, unless they're disabled"
    with scenarios, test_tabs {
  set_time_limit(5m)
  play(() => {
    admin = signed_in("admin")
    for i in 0..=120 {
      admin.send(Server.people.invite("Guest {i}", "g{i}@example.com", :member))
    }

    admin.send(Server.people.set_disabled(id_of(admin, "g0"), true))
    tab = admin.open_tab("/ballots/{open_ballot(admin)}")
    expect tab.texts(css("#roll li"))
      == [Text("Admin")] + List.filled_by(120, i => "Guest {i + 1} (invited)")
  })
}

test "a lead sees the roll before opening, and is warned while it has fewer than four"
    with scenarios, test_tabs {
  play(() => {
    (tab, admin, _) = (new_bench(), signed_in("admin"), joined("Bo"))
    tab.click("Save and open…")
    expect roll_in(tab) == "Admin, Bo, lena" and tab.has_text(css("#roll"), "has 3 people")
    expect tab.has_text(css("dialog .warning"), "A result needs 4 voters")

    _ = invite("Cy")
    wait(15s)
    expect roll_in(tab) == "Admin, Bo, Cy (invited), lena" and tab.count(css(".warning")) == 0
    admin.send(Server.people.set_disabled(id_of(admin, "Bo"), true))
    wait(15s)
    expect roll_in(tab) == "Admin, Cy (invited), lena" and tab.count(css("dialog .warning")) == 1

    tab.click("Open the ballot")
    expect tab.address() == "/ballots/1" and roll_in(tab) == "Admin, Cy (invited), lena"
  })
}

test "only a lead sees a roll before it's fixed, and a visitor sees none" with scenarios {
  play(() => {
    (ann, _) = (joined("ann"), open_ballot(lead("lena")))
    expect ann.send(Server.rolls.upcoming()) fails e and e.kind is :forbidden
    expect anonymous().send(Server.rolls.of_ballot(1)) fails e and e.kind is :signed_out
  })
}
