// What stays secret, and what voters are told about that.
import calls
import test_tabs { BrowserTab, css }
import server/scenarios { TestClient, anonymous, wait }
import server/two_worlds
import ../share/plan { Sizes, first_plan }
import ./closing
import ./drafts
import ./helpers/accounts { id_of, joined, lead, signed_in }
import ./helpers/ballot_calls { casting, open_ballot, overshoots }
import ./helpers/lettered { open_lettered, vote_by_letters }
import ./helpers/pages { progress, rank, result_in }
import ./helpers/samples { by_size, plan_with }
import ./main { play }
import ./people
import ./reminders

// ## What others can tell
// Each of these plays a scene twice, changing only a secret, and fails if any route then sends an
// outsider something different.

// The outsiders try every write, including closing, which is meant to tell the totals of four
// rankings. So either they can close the ballot, or there are enough of them for a count.
test "nobody can tell how a member has voted, not even a lead who is an admin" with scenarios {
  set_time_limit(5m)
  can_close = each(false, true)
  two_worlds.run(play, worlds => {
    (admin, ann) = (signed_in("admin"), joined("ann"))
    others: List<TestClient> = if can_close {
      [admin]
    } else {
      [joined("bo"), joined("cy"), lead("max")]
    }

    _ = open_ballot(admin)
    for other in others { other.send(casting(1, [2, 1, 3, 4])) }
    _ = worlds.secretly_either(
      owner: ann,
      outsiders: others + [anonymous()],
      () => ann.post_call(casting(1, [1, 2, 3, 4])),
      () => ann.post_call(casting(1, [4, 3, 1, 2])),
    )

    // The outsiders can't make up this call's arguments.
    admin.send(Server.drafts.delete(admin.send(Server.drafts.start()), calls.Seen.of(first_plan())))
  })
}

test "nobody can tell which members have voted" with scenarios {
  set_time_limit(5m)
  two_worlds.run(play, worlds => {
    (lena, ann, bo) = (lead("lena"), joined("ann"), joined("bo"))
    _ = open_ballot(lena)
    _ = worlds.secretly_either(
      owner: ann,
      outsiders: [lena, signed_in("admin")],
      () => ann.post_call(casting(1, [1, 2, 3, 4])),
      () => bo.post_call(casting(1, [1, 2, 3, 4])),
    )
  })
}

test "nobody can tell whether one member cast both sheets, or two cast one each" with scenarios {
  set_time_limit(5m)
  two_worlds.run(play, worlds => {
    (lena, ann, bo) = (lead("lena"), joined("ann"), joined("bo"))
    _ = open_ballot(lena, by_size(plan_with(2)))
    ann.send(casting(1, [1, 2, 3], sheet: :text))
    _ = worlds.secretly_either(
      owner: ann,
      outsiders: [lena],
      () => ann.post_call(casting(1, [1, 2, 3], sheet: :display)),
      () => bo.post_call(casting(1, [1, 2, 3], sheet: :display)),
    )
  })
}

test "an admin can't tell whether a member has voted by disabling them and sending a reminder"
    with scenarios {
  set_time_limit(5m)
  two_worlds.run(play, worlds => {
    (admin, ann, bo) = (signed_in("admin"), joined("ann"), joined("bo"))
    admin.send(casting(open_ballot(admin), [1, 2, 3, 4]))
    _ = worlds.secretly_either(
      owner: ann,
      outsiders: [copy admin],
      () => ann.post_call(casting(1, [1, 2, 3, 4])),
      () => bo.post_call(casting(1, [1, 2, 3, 4])),
    )

    bo_id = id_of(admin, "bo")
    expect admin.send(Server.people.withdraw(bo_id, [1])) fails e and e.code == "in_use"
    admin.send(Server.people.set_disabled(bo_id, true))
    admin.send(Server.reminders.send(1))
    expect admin.send(Server.reminders.progress(1))?.sheets[0].still_to_vote == 1
  })
}

test "nothing depends on a ranking at a size that isn't counted, though the other is"
    with scenarios {
  set_time_limit(5m)
  two_worlds.run(play, worlds => {
    (lena, ann, bo, cy) = (lead("lena"), joined("ann"), joined("bo"), joined("cy"))
    _ = open_ballot(lena, by_size(plan_with(2)))
    for voter in [lena, ann, bo, cy] { voter.send(casting(1, [1, 2, 3], sheet: :display)) }
    for voter in [lena, bo] { voter.send(casting(1, [1, 2, 3], sheet: :text)) }
    _ = worlds.secretly_either(
      owner: ann,
      outsiders: [lena, bo],
      () => ann.post_call(casting(1, [1, 2, 3], sheet: :text)),
      () => ann.post_call(casting(1, [3, 1, 2], sheet: :text)),
    )

    lena.send(Server.closing.close(1))
  })
}

// A ranking and its reverse add up to the same totals whoever casts which.
test "a result doesn't tell who ranked what" with scenarios {
  set_time_limit(5m)
  two_worlds.run(play, worlds => {
    (lena, ann, bo, cy) = (lead("lena"), joined("ann"), joined("bo"), joined("cy"))
    _ = open_ballot(lena)
    for other in [lena, cy] { other.send(casting(1, [1, 2, 3, 4])) }
    (anns, bos) = (flattest_first(ann), flattest_first(bo))
    _ = worlds.secretly_either(
      owner: ann,
      outsiders: [lena, signed_in("admin")],
      () => {
        bo.send(casting(1, bos.reversed()))
        ann.post_call(casting(1, anns))
      },
      () => {
        bo.send(casting(1, bos))
        ann.post_call(casting(1, anns.reversed()))
      },
    )

    lena.send(Server.closing.close(1))
  })
}

fn flattest_first(member: TestClient) -> List<Int> {
  measured = overshoots(member, 1)
  [1, 2, 3, 4].sorted_by(figure => measured[figure - 1])
}

// ## What voters are told

const caution =
  "With few voters, or when nearly all agree, the totals can still give your choices away."

const only_you = "Only you are shown this, though the totals may give it away."

test "every slip says that the totals can give a ranking away, before and after casting"
    with scenarios, test_tabs {
  sheet = each("both", "text", "display")
  play(() => {
    (lena, ann) = (lead("lena"), joined("ann"))
    number = if sheet == "both" { open_ballot(lena) } else { open_ballot(lena, by_size()) }
    tab = ann.open_tab("/ballots/{number}?sheet={sheet}")
    expect tab.has_text(css(".slip"), caution)
    rank(tab, [1, 2, 3, 4])
    tab.click("Cast ballot")
    expect progress(tab).contains(" is cast.") and tab.has_text(css(".slip"), caution)
  })
}

test "a result that tells a lone dissenter every ranking keeps its totals, and promises no more"
    with scenarios, test_tabs {
  set_time_limit(120s)
  play(() => {
    names = ["ann", "bo", "cy", "di", "ed", "flo"]
    (lena, voters) = (lead("lena"), names.map(name => joined(name)))
    number = open_lettered(lena, 2)
    for name in names {
      vote_by_letters(name, number, if name == "cy" { "BA*" } else { "A*B" })
    }

    lena.send(Server.closing.close(number))
    for voter in voters {
      tab = voter.open_tab("/ballots/{number}")
      expect result_in(tab) == "Could be luck | 0.67 | 0.00 | A 1.17 | B Could be luck 1.83"
      expect tab.texts(css("#my-gap")) == ["You ranked the twins side by side. {only_you}"]
    }
  })
}

// Each paragraph that says who can see something, from where it begins to say so.
fn promises_in(tab: BrowserTab) -> List<Text> {
  tab.texts(css("p, small")).filter_map(text => {
    at = try ["Only you", "Nobody else"].filter_map(it => text.bytes.find_bytes(it)).min()
    Text(text[at..])
  })
}

// A ranking of three figures.
const orders: List<List<Int>> = [[1, 2, 3], [2, 3, 1], [3, 1, 2]]
type OneOfThree = Int where 0 <= it < 3
type Votes = List<OneOfThree> where it.size <= 2

test "every promise of secrecy comes with its limit, in the same words however anyone voted" (
  more_votes: Votes,
  sizes: Sizes,
  reader: OneOfThree,
) with scenarios, test_tabs {
  set_time_limit(5m)
  play(() => {
    var wanted = plan_with(2)
    wanted.question.sizes = sizes
    (lena, sheets) = (lead("lena"), wanted.question.sheets())
    votes = more_votes + [0, 1, 2]
    voters = List.filled_by(votes.size, i => joined("voter{i}"))
    _ = open_ballot(lena, wanted)

    for i, voter in voters {
      for sheet in sheets { voter.send(casting(1, orders[votes[i]], sheet: sheet)) }
    }

    tab = voters[reader].open_tab("/ballots/1")
    promises = promises_in(tab)
    expect promises.size == 1 and promises[0].contains(caution)

    lena.send(Server.closing.close(1))
    wait(15s)
    expect promises_in(tab) == sheets.map(_ => Text(only_you))
  })
}
