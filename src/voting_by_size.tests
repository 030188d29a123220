// Voting in a ballot that has a ranking for each size.
import calls { Seen }
import tasks
import test_tabs { BrowserTab, css }
import server/scenarios { TestClient, kill, start, wait }
import ../share/face { ink_of }
import ../share/plan { Sheet, first_plan }
import ./helpers/accounts { joined, lead, signed_in }
import ./helpers/ballot_calls { cast_by, casting, open_ballot, overshoots, turnouts }
import ./helpers/pages { progress, rank, slip, switch_to }
import ./helpers/samples { by_size, plan_with }
import ./main { play }
import ./voting

fn sheets_of(member: TestClient) -> List<List<Int>> {
  [Sheet.text, Sheet.display].map(sheet => overshoots(member, 1, sheet))
}

test "every sheet has the same versions and twins, in its own order, which survives a restart"
    with scenarios {
  play(() => {
    names = ["ann", "bo", "cy", "di", "ed"]
    (voters, _) = (names.map(name => joined(name)), open_ballot(lead("lena"), by_size()))
    orders = voters.flat_map(voter => sheets_of(voter))
    expect orders[0].size == 4 and Set.of(orders[0]) == Set.of([0, 10, 22])
    expect orders.all(it => it.sorted() == orders[0].sorted())
    expect orders.chunks(2).any(pair => pair[0] != pair[1])

    kill()
    start([])
    expect names.flat_map(name => sheets_of(signed_in(name))) == orders
  })
}

test "no outline or width in a reply is the same for a text figure and a display figure"
    with scenarios {
  play(() => {
    lena = lead("lena")
    sheets = lena.send(Server.voting.figures(open_ballot(lena, by_size(plan_with(6)))))
    words = (sheets[:text] + sheets[:display]).map(it => it.set("o"))
    expect Set.of(words.map(it => it.width)).size == 14
    expect Set.of(words.map(it => it.glyphs[0].path)).size == 14
  })
}

test "each sheet is cast and changed by itself, and the list says which need a vote"
    with scenarios, test_tabs {
  play(() => {
    (ann, _) = (joined("ann"), open_ballot(lead("lena"), by_size()))
    tab = ann.open_tab("/")
    expect tab.texts(css("#open .badge")) == ["Text and Display need your vote"]

    ann.send(casting(1, [1, 2, 3, 4], sheet: :text))
    wait(15s)
    expect tab.texts(css("#open .badge")) == ["Display needs your vote"]
    expect tab.texts(css("#open .caption")) == ["No. 1 · lena · Text: 1 voted · Display: 0 voted"]

    ann.send(casting(1, [2, 1, 3, 4], sheet: :display))
    ann.send(casting(1, [4, 3, 2, 1], replaces: [1, 2, 3, 4], sheet: :text))
    expect ann.send(casting(1, [3, 1, 2, 4], replaces: [4, 3, 2, 1], sheet: :display)) fails e
      and e.message.contains("somewhere else")
    expect cast_by(ann, 1, :text) == [4, 3, 2, 1] and cast_by(ann, 1, :display) == [2, 1, 3, 4]
    wait(15s)
    expect tab.texts(css("#open .badge")) == ["You've voted"] and turnouts(ann, 1) == [1, 1]
  })
}

test "a sheet is refused from an onlooker, if it's incomplete, and after the deadline"
    with scenarios {
  sheet = each(Sheet.text, Sheet.display)
  play(() => {
    lena = lead("lena")
    _ = open_ballot(lena, by_size(), deadline: Clock.now() + 1h)
    eve = joined("eve")
    expect eve.send(casting(1, [1, 2, 3, 4], sheet: sheet)) fails e and e.kind is :forbidden
    expect overshoots(eve, 1, sheet).size == 4
    expect lena.send(casting(1, [1, 2, 3], sheet: sheet)) fails e
      and e.message == "Rank every figure exactly once."

    wait(1h)
    expect lena.send(casting(1, [1, 2, 3, 4], sheet: sheet)) fails e
      and e.message.contains("has closed")
    expect turnouts(lena, 1) == [0, 0]
  })
}

test "a ranking that names no sheet is refused in a ballot by size" with scenarios {
  play(() => {
    lena = lead("lena")
    _ = open_ballot(lena, by_size())
    expect lena.send(Server.voting.cast(1, [1, 2, 3, 4], Seen.of(List<Int>()))) fails e
      and e.message == "This ballot has a ranking for each size, so name a sheet."
    expect turnouts(lena, 1) == [0, 0]
  })
}

test "a ranking that names a sheet is refused in a ballot with one ranking" with scenarios {
  play(() => {
    lena = lead("lena")
    _ = open_ballot(lena, first_plan())
    expect lena.send(casting(1, [1, 2, 3, 4], sheet: each(Sheet.text, Sheet.display))) fails e
      and e.message == "This ballot has one ranking for both sizes."
    expect turnouts(lena, 1) == [0]
  })
}

test "two members who each cast both sheets at once leave four rankings" with scenarios {
  play(() => {
    (voters, _) = ([joined("ann"), joined("bo")], open_ballot(lead("lena"), by_size()))
    votes = [casting(1, [1, 2, 3, 4], sheet: :text), casting(1, [4, 3, 2, 1], sheet: :display)]
    simulate(only: [], () => {
      replies = tasks.map_index(4, i => voters[i / 2].post_call(votes[i % 2]))
      expect replies.all(reply => reply.status() == 200) and turnouts(voters[0], 1) == [2, 2]
      for voter in voters {
        expect cast_by(voter, 1, :text) == [1, 2, 3, 4]
          and cast_by(voter, 1, :display) == [4, 3, 2, 1]
      }
    })
  })
}

// ## Through the page

fn tabs_in(tab: BrowserTab) -> List<Text> { tab.texts(css("[role=tab]")) }

fn overshoot_drawn(tab: BrowserTab, path: Str) -> Int {
  ink = ink_of(tab.attribute(css(path), "d") else never)
  -ink.bottom * 500 / (ink.top + ink.bottom)
}

test "each sheet draws its own figures, at its own size alone" with scenarios, test_tabs {
  play(() => {
    lena = lead("lena")
    tab = lena.open_tab("/ballots/{open_ballot(lena, by_size())}")
    expect tab.has_text(css("#two-sheets"), "T1 needn't be D1.")
    expect tab.has_text(css("#facts"), "Text: 0 voted · Display: 0 voted")

    rank(tab, [1, 2, 3, 4])
    expect tab.texts(css(".plate .figure-number")) == ["T1", "T2", "T3", "T4"]
    expect tab.texts(css("#figure-1 .points")) == ["18 pt", "12 pt", "9 pt"]
    expect tab.count(css("#figure-1 .text svg")) == 15
      and tab.count(css(".display, .segmented")) == 0
    for first_o in ["#figure-N .text:last-child svg:first-child", ".ranked li:nth-child(N) .word"] {
      expect [1, 2, 3, 4].map(
        it => overshoot_drawn(tab, "{first_o.replace("N", "{it}")} path:nth-child(2)")
      ) == overshoots(lena, 1, :text)
    }

    expect tab.attribute(css(".ranked li:first-child .sample"), "style") == "font-size: 16px;"

    switch_to(tab, "Display")
    rank(tab, [1, 2, 3, 4])
    expect tab.texts(css(".plate .figure-number")) == ["D1", "D2", "D3", "D4"]
    expect tab.count(css(".text, .running-text, .slip .word")) == 0
    expect [1, 2, 3, 4].map(it => overshoot_drawn(tab, "#figure-{it} .display path:nth-child(2)"))
      == overshoots(lena, 1, :display)
    expect not tab.received_text().contains("Generous")
  })
}

test "Display starts on the first word, and keeps its word and its colors while Text is shown"
    with scenarios, test_tabs {
  play(() => {
    var wanted = by_size()
    wanted.question.words = "o no"
    (ann, _) = (joined("ann"), open_ballot(lead("lena"), wanted))
    tab = (if each(true, false) { ann } else { joined("eve") }).open_tab("/ballots/1")
    switch_to(tab, "Display")
    expect tab.count(css(".display [aria-label=o]")) == 4
    tab.click("no")
    tab.click("White on black")

    switch_to(tab, "Text")
    expect tab.count(css(".proof")) == 4 and tab.count(css(".proof.reversed")) == 0

    switch_to(tab, "Display")
    expect tab.texts(css(".segmented [aria-pressed=true]")) == ["no"]
    expect tab.count(css(".proof.reversed .display [aria-label=no]")) == 4
  })
}

test "uncast work survives a switch and a reload, and two tabs each cast a sheet"
    with scenarios, test_tabs {
  play(() => {
    (ann, _) = (joined("ann"), open_ballot(lead("lena"), by_size()))
    tab = ann.open_tab("/ballots/1")
    expect tabs_in(tab) == ["Text Needs your vote", "Display Needs your vote"]
    rank(tab, [4, 2])
    switch_to(tab, "Display")
    rank(tab, [3, 1, 2, 4])
    tab.click("Cast ballot")
    expect tab.browser_messages().is_empty()

    tab.reload()
    expect progress(tab).starts_with("Display is cast.") and slip(tab) == "D3, D1, D2, D4"
    expect tabs_in(tab) == ["Text Needs your vote", "Display Cast"]
    expect tab.is_visible("Text still needs your vote.")
    tab.click("Go to Text")
    expect slip(tab) == "T4, T2" and progress(tab) == "2 figures left to rank."

    other = ann.open_tab("/ballots/1")
    switch_to(other, "Display")
    rank(other, [3, 3])
    rank(tab, [1, 3])
    tab.click("Cast ballot")
    wait(each(0s, 15s))
    other.click("Cast ballot")
    wait(15s)
    expect cast_by(ann, 1, :text) == [4, 2, 1, 3] and cast_by(ann, 1, :display) == [1, 2, 4, 3]
    expect progress(tab).starts_with("Text is cast.") and slip(tab) == "T4, T2, T1, T3"
    expect progress(other).starts_with("Display is cast.") and slip(other) == "D1, D2, D4, D3"
    expect tabs_in(other) == ["Text Cast", "Display Cast"]
  })
}

test "a sheet that's on its way is seen through while its member casts the other"
    with scenarios, test_tabs {
  play(() => {
    lena = lead("lena")
    tab = lena.open_tab("/ballots/{open_ballot(lena, by_size())}")
    rank(tab, [4, 3, 2, 1])
    tab.set_network(each(:late_request(1500ms), :late_reply(1500ms), :lost_reply(1)))
    tab.click("Cast ballot")
    switch_to(tab, "Display")
    expect progress(tab) == "4 figures left to rank."
    rank(tab, [2, 1, 3, 4])
    tab.click("Cast ballot")
    wait(30s)
    expect cast_by(lena, 1, :text) == [4, 3, 2, 1] and cast_by(lena, 1, :display) == [2, 1, 3, 4]

    // Nothing uncast is left behind, to hide a change from another device.
    lena.send(casting(1, [1, 2, 3, 4], replaces: [4, 3, 2, 1], sheet: :text))
    wait(15s)
    switch_to(tab, "Text")
    expect slip(tab) == "T1, T2, T3, T4" and progress(tab).starts_with("Text is cast.")
  })
}

test "a member is asked once before leaving uncast work, even on the sheet that isn't shown"
    with scenarios, test_tabs {
  play(() => {
    lena = lead("lena")
    tab = lena.open_tab("/ballots/{open_ballot(lena, by_size())}")
    tab.set_allowed(:dialogs, true)
    rank(tab, [4])
    switch_to(tab, "Display")
    if each(false, true) { rank(tab, [2]) }
    tab.click("Ballots")
    expect tab.browser_messages().count(it => it.contains("hasn't been cast")) == 1
    expect tab.address() == "/"
  })
}

test "someone who isn't on the roll can look at both sheets" with scenarios, test_tabs {
  play(() => {
    _ = open_ballot(lead("lena"), by_size())
    tab = joined("eve").open_tab("/ballots/1")
    expect tabs_in(tab) == ["Text", "Display"]
    for (sheet, first) in [("Text", "T1"), ("Display", "D1")] {
      switch_to(tab, sheet)
      expect tab.is_visible(first) and tab.has_text(css("#onlooker"), "you aren't on its roll")
      expect tab.count(css(".plate")) == 4 and tab.count(css(".place, .slip")) == 0
    }
  })
}

test "a ballot with one ranking has no sheets to choose, whatever its address says"
    with scenarios, test_tabs {
  play(() => {
    lena = lead("lena")
    tab = lena.open_tab("/ballots/{open_ballot(lena)}?sheet=display")
    expect tabs_in(tab).is_empty() and tab.is_visible("Fig. 1")
    expect tab.count(css("#figure-1 .display")) == 1 and tab.count(css("#figure-1 .text svg")) == 5
  })
}
