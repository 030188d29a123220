// Voting in a ballot that has a ranking for each size.
import calls { Seen }
import tasks
import test_tabs { css }
import server/scenarios { TestClient, kill, start, wait }
import ../share/plan { Sheet, first_plan }
import ./account { joined, signed_in }
import ./ballots
import ./main { play }
import ./opening { by_size, open_ballot, plan_with }
import ./people { lead }
import ./voting { cast_by, casting, overshoots }

fn turnouts(member: TestClient) -> List<Int> {
  member.send(Server.ballots.summary(1)).sheets.map(it => it.turnout)
}

fn sheets_of(member: TestClient) -> List<List<Int>> {
  [Sheet.text, Sheet.display].map(sheet => overshoots(member, 1, sheet))
}

test "every sheet has the same versions and twins, in its own order, which survives a restart"
    with scenarios {
  play(() => {
    names = ["ann", "bo", "cy", "di", "ed"]
    (voters, _) = (names.map(name => joined(name)), open_ballot(lead("lena"), by_size()))
    orders = voters.flat_map(voter => sheets_of(voter))
    expect orders[0].size == 4 and Set.of(orders[0]) == Set.of([0, 10, 22])
    expect orders.all(it => it.sorted() == orders[0].sorted())
    expect orders.chunks(2).any(pair => pair[0] != pair[1])

    kill()
    start([])
    expect names.flat_map(name => sheets_of(signed_in(name))) == orders
  })
}

test "no outline or width in a reply is the same for a text figure and a display figure"
    with scenarios {
  play(() => {
    lena = lead("lena")
    sheets = lena.send(Server.voting.figures(open_ballot(lena, by_size(plan_with(6)))))
    words = (sheets[:text] + sheets[:display]).map(it => it.set("o"))
    expect Set.of(words.map(it => it.width)).size == 14
    expect Set.of(words.map(it => it.glyphs[0].path)).size == 14
  })
}

test "each sheet is cast and changed by itself, and the list says which need a vote"
    with scenarios, test_tabs {
  play(() => {
    (ann, _) = (joined("ann"), open_ballot(lead("lena"), by_size()))
    tab = ann.open_tab("/")
    expect tab.texts(css("#open .badge")) == ["Text and Display need your vote"]

    ann.send(casting([1, 2, 3, 4], sheet: :text))
    wait(15s)
    expect tab.texts(css("#open .badge")) == ["Display needs your vote"]
    expect tab.texts(css("#open .caption")) == ["No. 1 · lena · Text: 1 voted · Display: 0 voted"]

    ann.send(casting([2, 1, 3, 4], sheet: :display))
    ann.send(casting([4, 3, 2, 1], replaces: [1, 2, 3, 4], sheet: :text))
    expect ann.send(casting([3, 1, 2, 4], replaces: [4, 3, 2, 1], sheet: :display)) fails e
      and e.message.contains("somewhere else")
    expect cast_by(ann, :text) == [4, 3, 2, 1] and cast_by(ann, :display) == [2, 1, 3, 4]
    wait(15s)
    expect tab.texts(css("#open .badge")) == ["You've voted"] and turnouts(ann) == [1, 1]
  })
}

test "a sheet is refused from an onlooker, if it's incomplete, and after the deadline"
    with scenarios {
  sheet = each(Sheet.text, Sheet.display)
  play(() => {
    lena = lead("lena")
    _ = open_ballot(lena, by_size(), deadline: Clock.now() + 1h)
    eve = joined("eve")
    expect eve.send(casting([1, 2, 3, 4], sheet: sheet)) fails e and e.kind is :forbidden
    expect overshoots(eve, 1, sheet).size == 4
    expect lena.send(casting([1, 2, 3], sheet: sheet)) fails e
      and e.message == "Rank every figure exactly once."

    wait(1h)
    expect lena.send(casting([1, 2, 3, 4], sheet: sheet)) fails e
      and e.message.contains("has closed")
    expect turnouts(lena) == [0, 0]
  })
}

test "a ranking that names no sheet is refused in a ballot by size" with scenarios {
  play(() => {
    lena = lead("lena")
    _ = open_ballot(lena, by_size())
    expect lena.send(Server.voting.cast(1, [1, 2, 3, 4], Seen.of(List<Int>()))) fails e
      and e.message == "This ballot has a ranking for each size, so name a sheet."
    expect turnouts(lena) == [0, 0]
  })
}

test "a ranking that names a sheet is refused in a ballot with one ranking" with scenarios {
  play(() => {
    lena = lead("lena")
    _ = open_ballot(lena, first_plan())
    expect lena.send(casting([1, 2, 3, 4], sheet: each(Sheet.text, Sheet.display))) fails e
      and e.message == "This ballot has one ranking for both sizes."
    expect turnouts(lena) == [0]
  })
}

test "two members who each cast both sheets at once leave four rankings" with scenarios {
  play(() => {
    (voters, _) = ([joined("ann"), joined("bo")], open_ballot(lead("lena"), by_size()))
    votes = [casting([1, 2, 3, 4], sheet: :text), casting([4, 3, 2, 1], sheet: :display)]
    simulate(only: [], () => {
      replies = tasks.map_index(4, i => voters[i / 2].post_call(votes[i % 2]))
      expect replies.all(reply => reply.status() == 200) and turnouts(voters[0]) == [2, 2]
      for voter in voters {
        expect cast_by(voter, :text) == [1, 2, 3, 4] and cast_by(voter, :display) == [4, 3, 2, 1]
      }
    })
  })
}
