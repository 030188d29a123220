import tasks
import test_tabs { css }
import server/scenarios { anonymous, kill, start, wait }
import ../share/face { ink_of }
import ./helpers/accounts { joined, lead, signed_in }
import ./helpers/ballot_calls { cast_by, casting, open_ballot, overshoots, turnouts }
import ./helpers/pages { progress, rank, slip }
import ./main { play }

test "everyone gets the same versions and twins, in their own order, which survives a restart"
    with scenarios {
  play(() => {
    names = ["ann", "bo", "cy", "di", "ed"]
    (voters, _) = (names.map(name => joined(name)), open_ballot(lead("lena")))
    orders = voters.map(voter => overshoots(voter, 1))
    expect orders[0].size == 4 and Set.of(orders[0]) == Set.of([0, 10, 22])
    expect orders.all(it => it.sorted() == orders[0].sorted()) and Set.of(orders).size > 1

    signed_in("ann").send(casting(1, [2, 4, 1, 3]))
    kill()
    start([])
    expect names.map(name => overshoots(signed_in(name), 1)) == orders
    expect cast_by(signed_in("ann"), 1) == [2, 4, 1, 3]
  })
}

test "any version may be the one that appears twice, and each ballot is shuffled afresh"
    with scenarios {
  play(() => {
    lena = lead("lena")
    var orders = List<List<Int>>()
    for _ in 0..30 { orders.push(overshoots(lena, open_ballot(lena))) }
    expect Set.of(orders.map(it => it.sum() - 32)) == Set.of([0, 10, 22])
    expect Set.of(orders).size > 10
  })
}

test "no outline or width in a reply is the same for two figures" with scenarios {
  play(() => {
    lena = lead("lena")
    words = lena.send(Server.voting.figures(open_ballot(lena)))[:both].map(it => it.set("o"))
    expect Set.of(words.map(it => it.width)).size == 4
    expect Set.of(words.map(it => it.glyphs[0].path)).size == 4
  })
}

test "a second ranking replaces the first, unless it was made without seeing it" with scenarios {
  play(() => {
    (ann, _) = (joined("ann"), open_ballot(lead("lena")))
    ann.send(casting(1, [1, 2, 3, 4]))
    ann.send(casting(1, [4, 3, 2, 1], replaces: [1, 2, 3, 4]))
    expect ann.send(casting(1, [2, 1, 3, 4], replaces: [1, 2, 3, 4])) fails e
      and e.message.contains("somewhere else")
    expect cast_by(ann, 1) == [4, 3, 2, 1] and turnouts(ann, 1) == [1]
  })
}

test "a ranking has to place every figure once" with scenarios {
  play(() => {
    (ann, _) = (joined("ann"), open_ballot(lead("lena")))
    spoiled: List<List<Int>> = [
      [],
      [1, 2, 3],
      [1, 1, 2, 3],
      [0, 1, 2, 3],
      [1, 2, 3, 4, 4],
      [1, 2, 3, 4, 5],
    ]
    for ranking in spoiled {
      expect ann.send(casting(1, ranking)) fails e
        and e.message == "Rank every figure exactly once."
    }

    expect turnouts(ann, 1) == [0]
  })
}

test "a visitor can't look or vote, and nobody votes in a ballot that isn't there" with scenarios {
  play(() => {
    lena = lead("lena")
    expect lena.send(casting(1, [1, 2, 3, 4])) fails e and e.kind is :not_found
    _ = open_ballot(lena)
    expect anonymous().send(Server.voting.figures(1)) fails e and e.kind is :signed_out
    expect anonymous().send(casting(1, [1, 2, 3, 4])) fails e and e.kind is :signed_out
  })
}

test "a ranking can be changed until the deadline" with scenarios {
  play(() => {
    lena = lead("lena")
    _ = open_ballot(lena, deadline: Clock.now() + 1h)
    wait(59m)
    lena.send(casting(1, [1, 2, 3, 4]))
    wait(1m)
    expect lena.send(casting(1, [4, 3, 2, 1], replaces: [1, 2, 3, 4])) fails e
      and e.message.contains("has closed")
  })
}

test "three members who each vote twice at once leave three rankings" with scenarios {
  play(() => {
    voters = ["ann", "bo", "cy"].map(name => joined(name))
    _ = open_ballot(lead("lena"))
    simulate(only: [], () => {
      replies = tasks.map_index(6, i => voters[i % 3].post_call(casting(1, [1, 2, 3, 4])))
      expect replies.count(reply => reply.status() == 200) == 3 and turnouts(voters[0], 1) == [3]
    })
  })
}

test "a ranking is saved once, even if the server crashes or its disk fails" with scenarios {
  play(() => {
    (ann, _) = (joined("ann"), open_ballot(lead("lena")))
    same_call = ann.with_header("idempotency-key", "first-vote")
    _ = simulate(() => same_call.post_call(casting(1, [3, 1, 2, 4])))
    same_call.send(casting(1, [3, 1, 2, 4]))
    expect cast_by(ann, 1) == [3, 1, 2, 4] and turnouts(ann, 1) == [1]
  })
}

// ## Through the page

test "the address of a ballot that isn't there leads back to the list" with scenarios, test_tabs {
  play(() => {
    tab = joined("ann").open_tab("/ballots/99")
    expect tab.texts(css("h1")) == ["There's no ballot with that number."]
    tab.click("Back to the ballots")
    expect tab.texts(css("h1")) == ["Ballots"]
  })
}

test "each plate draws its own figure at every size, and no label reaches the browser"
    with scenarios, test_tabs {
  play(() => {
    lena = lead("lena")
    tab = lena.open_tab("/ballots/{open_ballot(lena)}")
    tab.click("onion")
    for i, overshoot in overshoots(lena, 1) {
      for first_o in [
        ".display path:nth-child(1)",
        ".text:last-child svg:first-child path:nth-child(2)",
      ] {
        drawn = tab.attribute(css("#figure-{i + 1} {first_o}"), "d") else never
        ink = ink_of(drawn)
        expect -ink.bottom * 500 == overshoot * (ink.top + ink.bottom)
      }

      // In the house style, "onion" is 2,440 units wide.
      scale = 11 + i
      expect tab.attribute(css("#figure-{i + 1} .display svg"), "viewBox")
        == "0 {-760 * scale} {2440 * scale} {1000 * scale}"
    }

    expect not tab.received_text().contains("Generous")
  })
}

test "a member ranks the figures, casts, and changes their mind later" with scenarios, test_tabs {
  play(() => {
    (ann, _) = (joined("ann"), open_ballot(lead("lena")))
    tab = ann.open_tab("/")
    expect tab.is_visible("Needs your vote")
    tab.click("How far should the o overshoot?")
    rank(tab, [3, 2, 1, 2, 4])
    expect progress(tab) == "1 figure left to rank." and tab.is_disabled("Cast ballot")
    expect tab.texts(css(".place")) == ["Ranked 2nd", "Rank 4th", "Ranked 1st", "Ranked 3rd"]
    rank(tab, [2])
    tab.click("Cast ballot")
    expect progress(tab).starts_with("Your ballot is cast.")
      and tab.has_text(css("#facts"), "1 voted")

    tab.press_in(css(".ranked li:first-child button"), "space")
    tab.press("down")
    tab.press("space")
    expect progress(tab) == "Not cast yet. Your earlier ranking still counts."
    tab.click("Cast ballot")
    expect cast_by(ann, 1) == [1, 3, 4, 2]

    tab.reload()
    tab.click("Start over")
    tab.click("Undo changes")
    expect slip(tab) == "Fig. 1, Fig. 3, Fig. 4, Fig. 2"
    tab.click("Ballots")
    expect tab.is_visible("You've voted") and tab.is_visible("No. 1 · lena · 1 voted")
  })
}

test "someone else's vote doesn't disturb a half-made ranking, nor does a bad network"
    with scenarios, test_tabs {
  play(() => {
    (lena, ann) = (lead("lena"), joined("ann"))
    tab = ann.open_tab("/ballots/{open_ballot(lena)}")
    rank(tab, [4, 2])
    lena.send(casting(1, [1, 2, 3, 4]))
    wait(15s)
    expect tab.has_text(css("#facts"), "1 voted") and slip(tab) == "Fig. 4, Fig. 2"

    rank(tab, [1, 3])
    tab.set_network(each(:lost_request(1), :lost_reply(1), :repeat(5s)))
    tab.click("Cast ballot")
    wait(45s)
    expect progress(tab).starts_with("Your ballot is cast.") and turnouts(ann, 1) == [2]
  })
}

test "a member is warned before replacing a ranking from their other device"
    with scenarios, test_tabs {
  play(() => {
    (ann, _) = (joined("ann"), open_ballot(lead("lena")))
    tab = ann.open_tab("/ballots/1")
    rank(tab, [4, 3, 2, 1])
    ann.send(casting(1, [1, 2, 3, 4]))
    wait(15s)
    tab.click("Cast ballot")
    expect tab.has_text(css("body"), "changed") and cast_by(ann, 1) == [1, 2, 3, 4]
    tab.click("Cast ballot")
    expect cast_by(ann, 1) == [4, 3, 2, 1]
  })
}

test "the slip draws each figure beside its own number" with scenarios, test_tabs {
  play(() => {
    lena = lead("lena")
    (tab, order) = (lena.open_tab("/ballots/{open_ballot(lena)}"), [3, 1, 4, 2])
    rank(tab, order)
    for i, figure in order {
      on_plate = tab.attribute(css("#figure-{figure} .display path:nth-child(2)"), "d") else never
      expect tab.attribute(css(".ranked li:nth-child({i + 1}) .word path:nth-child(2)"), "d")
        == on_plate
    }
  })
}
