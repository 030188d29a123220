// What voters are told about their own secrecy.
import test_tabs { BrowserTab, css }
import server/scenarios { wait }
import ../share/plan { Sizes }
import ./closing
import ./helpers/accounts { joined, lead }
import ./helpers/ballot_calls { casting, open_ballot }
import ./helpers/lettered { open_lettered, vote_by_letters }
import ./helpers/pages { progress, rank, result_in }
import ./helpers/samples { by_size, plan_with }
import ./main { play }

const caution =
  "With few voters, or when nearly all agree, the totals can still give your choices away."

const only_you = "Only you are shown this, though the totals may give it away."

test "every slip says that the totals can give a ranking away, before and after casting"
    with scenarios, test_tabs {
  sheet = each("both", "text", "display")
  play(() => {
    (lena, ann) = (lead("lena"), joined("ann"))
    number = if sheet == "both" { open_ballot(lena) } else { open_ballot(lena, by_size()) }
    tab = ann.open_tab("/ballots/{number}?sheet={sheet}")
    expect tab.has_text(css(".slip"), caution)
    rank(tab, [1, 2, 3, 4])
    tab.click("Cast ballot")
    expect progress(tab).contains(" is cast.") and tab.has_text(css(".slip"), caution)
  })
}

test "a result that tells a lone dissenter every ranking keeps its totals, and promises no more"
    with scenarios, test_tabs {
  set_time_limit(120s)
  play(() => {
    names = ["ann", "bo", "cy", "di", "ed", "flo"]
    (lena, voters) = (lead("lena"), names.map(name => joined(name)))
    number = open_lettered(lena, 2)
    for name in names {
      vote_by_letters(name, number, if name == "cy" { "BA*" } else { "A*B" })
    }

    lena.send(Server.closing.close(number))
    for voter in voters {
      tab = voter.open_tab("/ballots/{number}")
      expect result_in(tab) == "Could be luck | 0.67 | 0.00 | A 1.17 | B Could be luck 1.83"
      expect tab.texts(css("#my-gap")) == ["You ranked the twins side by side. {only_you}"]
    }
  })
}

// Each paragraph that says who can see something, from where it begins to say so.
fn promises_in(tab: BrowserTab) -> List<Text> {
  tab.texts(css("p, small")).filter_map(text => {
    at = try ["Only you", "Nobody else"].filter_map(it => text.bytes.find_bytes(it)).min()
    Text(text[at..])
  })
}

// A ranking of three figures.
const orders: List<List<Int>> = [[1, 2, 3], [2, 3, 1], [3, 1, 2]]
type OneOfThree = Int where 0 <= it < 3
type Votes = List<OneOfThree> where it.size <= 2

test "every promise of secrecy comes with its limit, in the same words however anyone voted" (
  more_votes: Votes,
  sizes: Sizes,
  reader: OneOfThree,
) with scenarios, test_tabs {
  set_time_limit(5m)
  play(() => {
    var wanted = plan_with(2)
    wanted.question.sizes = sizes
    (lena, sheets) = (lead("lena"), wanted.question.sheets())
    votes = more_votes + [0, 1, 2]
    voters = List.filled_by(votes.size, i => joined("voter{i}"))
    _ = open_ballot(lena, wanted)

    for i, voter in voters {
      for sheet in sheets { voter.send(casting(1, orders[votes[i]], sheet: sheet)) }
    }

    tab = voters[reader].open_tab("/ballots/1")
    promises = promises_in(tab)
    expect promises.size == 1 and promises[0].contains(caution)

    lena.send(Server.closing.close(1))
    wait(15s)
    expect promises_in(tab) == sheets.map(_ => Text(only_you))
  })
}
