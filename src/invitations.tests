// Deleting an invitation, which can cost its owner their vote.
import calls { Seen }
import test_tabs { BrowserTab, css }
import server/scenarios { TestClient, anonymous, checkpoint, wait }
import ./account { joined, mailed_code, signed_in }
import ./closing
import ./main { play }
import ./opening { open_ballot }
import ./people
import ./reset
import ./voting

// Returns the code in their link.
fn invite(admin: TestClient, name: Str) -> Text {
  since = checkpoint()
  admin.send(Server.people.invite(name, "{name.lower_ascii()}@example.com", :member))
  mailed_code(name, since)
}

// Di is invited after No. 1 opens, and before Nos. 2 to 4. No. 3 has closed. Returns her code.
fn invite_di_among_ballots(admin: TestClient) -> Text {
  _ = open_ballot(admin)
  code = invite(admin, "Di")
  for _ in 2..=4 { _ = open_ballot(admin) }
  admin.send(Server.closing.close(3))
  code
}

fn question_in(tab: BrowserTab) -> Text { tab.texts(css("dialog h2, dialog p")).join(" ") }

fn is_listed(tab: BrowserTab, name: Str) -> Bool {
  tab.has_text(css(".list"), "{name} ({name.lower_ascii()}@example.com)")
}

fn vote_in(member: TestClient, number: Int) {
  member.send(Server.voting.cast(number, [1, 2, 3, 4], Seen.of(List<Int>())))
}

test "an admin is told which votes a deletion would cost, and declining changes nothing"
    with scenarios, test_tabs {
  play(() => {
    admin = signed_in("admin")
    (code, tab) = (invite_di_among_ballots(admin), admin.open_tab("/people"))
    tab.click("Delete di@example.com")
    expect question_in(tab)
      == "Delete the invitation for Di? They're on the roll of open ballots No. 2 and No. 4, and would lose their vote in them for good. Inviting them again without deleting sends a new link and keeps their place."
    if each(false, true) { tab.press("escape") } else { tab.click("Keep it") }
    expect tab.has_text(css(".list li", showing: "di@example.com"), "member, invited")

    anonymous().send(Server.reset.set_password(code, "a-password"))
    for number in [2, 4] { vote_in(signed_in("Di"), number) }
  })
}

test "someone whose invitation was deleted is told why their name is on a roll that they aren't on"
    with scenarios, test_tabs {
  play(() => {
    admin = signed_in("admin")
    (code, tab) = (invite_di_among_ballots(admin), admin.open_tab("/people"))
    tab.click("Delete di@example.com")
    tab.click("Delete it")
    expect not is_listed(tab, "Di")
    expect anonymous().post_call(Server.reset.set_password(code, "a-password")).status() == 400

    di = joined("Di")
    expect vote_in(di, 2) fails e and e.kind is :forbidden
    own = di.open_tab("/ballots/2")
    expect own.texts(css("#roll li")) == ["Admin", "Di (invited)"]
    expect own.has_text(
      css("#onlooker"),
      "A deleted invitation loses its place on the roll, though its name stays listed.",
    )
  })
}

test "an admin is asked about someone who is on no roll, with no word of a vote"
    with scenarios, test_tabs {
  play(() => {
    admin = signed_in("admin")
    (_, _, tab) = (invite_di_among_ballots(admin), invite(admin, "Ed"), admin.open_tab("/people"))
    tab.click("Delete ed@example.com")
    expect question_in(tab) == "Delete the invitation for Ed? Their link will stop working."
    expect is_listed(tab, "Ed")
    tab.click("Delete it")
    expect is_listed(tab, "Di") and not is_listed(tab, "Ed")
  })
}
