import test_tabs { css }
import server/scenarios { becomes_true, kill, start, wait }
import ./ballots
import ./helpers/accounts { joined, lead, signed_in }
import ./helpers/ballot_calls { casting, open_ballot, turnouts }
import ./helpers/pages { rank }
import ./main { play }

test "only its lead or an admin can close a ballot, and then nobody votes"
    with scenarios, test_tabs {
  play(() => {
    _ = open_ballot(lead("lena"))
    for other in [joined("ann"), lead("max")] {
      expect not other.open_tab("/ballots/1").is_visible("Close the ballot…")
      expect other.send(Server.closing.close(1)) fails e and e.kind is :forbidden
    }

    closer = signed_in(each("lena", "admin"))
    closer.send(Server.closing.close(1))
    expect closer.send(casting(1, [1, 2, 3, 4])) fails e and e.message.contains("has closed")
    expect closer.send(Server.closing.close(1)) fails e
      and e.message == "This ballot has already closed."
  })
}

test "a lead is warned before closing with too few rankings" with scenarios, test_tabs {
  play(() => {
    (lena, voters) = (lead("lena"), ["ann", "bo", "cy"].map(name => joined(name)))
    _ = open_ballot(lena)
    for voter in voters[..each(0, 3)] { voter.send(casting(1, [1, 2, 3, 4])) }
    tab = lena.open_tab("/ballots/1")
    tab.click("Close the ballot…")
    expect tab.has_text(
      css("dialog"),
      "Fewer than 4 members have voted, so there will be no result",
    )
    tab.click("Keep it open")
    expect lena.send(Server.ballots.summary(1)).closed_at is none
    tab.click("Close the ballot…")
    tab.click("Close it")
    tab.click("Ballots")
    expect tab.count(css("#closed li")) == 1 and tab.count(css("#open li")) == 0
  })
}

test "a ballot closes at its deadline, even if the server was down then" with scenarios {
  play(() => {
    (lena, deadline) = (lead("lena"), Moment.checked_from_ms((Clock.now() + 2h).ms()) else never)
    _ = open_ballot(lena, deadline: deadline)
    wait(119m)
    expect lena.send(Server.ballots.summary(1)).closed_at is none
    is_down = each(false, true)
    if is_down { kill() }
    wait(1h)
    if is_down { start([]) }
    expect lena.send(casting(1, [1, 2, 3, 4])) fails e and e.message.contains("has closed")
    expect becomes_true(15s, () => lena.send(Server.ballots.summary(1)).closed_at == deadline)
  })
}

test "a member whose ranking arrives just after closing is told so" with scenarios, test_tabs {
  play(() => {
    (lena, ann) = (lead("lena"), joined("ann"))
    tab = ann.open_tab("/ballots/{open_ballot(lena)}")
    rank(tab, [1, 2, 3, 4])
    tab.set_network(:late_request(2s))
    tab.click("Cast ballot")
    lena.send(Server.closing.close(1))
    wait(10s)
    expect tab.has_text(css("body"), "This ballot has closed, so that ranking wasn't saved.")
    expect turnouts(ann, 1) == [0] and not tab.is_visible("Cast ballot")
  })
}
