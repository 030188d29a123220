// Data from before a ballot could have a ranking for each size. That program, at commit 67757c6,
// started on the journal of old_ballots.tests, and added to it in a scene.
import gzip
import test_tabs { css }
import server/scenarios { kill, start, wait }
import ./closing
import ./drafts
import ./helpers/accounts { signed_in }
import ./helpers/ballot_calls { casting, overshoots }
import ./helpers/pages { result_in }
import ./helpers/samples { titled }
import ./main { play_on }

const journal: [u8] = embed "one_ranking.journal.gz"

fn play_on_saved_data(scene: fn()) {
  play_on([("data/state.1", gzip.decompress(journal, max_output: 1_000_000))], () => {
    wait(144h)  // Every scene sends the same idempotency keys, so the journal's have to expire.
    scene()
  })
}

fn result_of(number: Int) -> Text { result_in(signed_in("ed").open_tab("/ballots/{number}")) }

// These are what that program showed. Nos. 1 and 3 have no roll, and it closed all but No. 1.
test "a closed ballot keeps its verdict, marks and totals" with scenarios, test_tabs {
  set_time_limit(120s)
  play_on_saved_data(() => {
    for _ in 0..2 {
      expect [1, 3, 20, 23, 24, 25].map(number => result_of(number)) == [
        "A wins | 1.00 | 0.00 | A 1.00 | B 2.00",
        "A wins | 1.00 | 0.00 | A 1.00 | B 2.00",
        "A wins | 1.00 | 0.00 | A 1.00 | B 2.00 | C 3.00",
        "Could be luck | 0.20 | 0.00 | A 1.40 | B Could be luck 1.60 | C 3.00",
        "Too close to see | 0.60 | 1.00 | A 1.20 | B Too close to see 1.80",
        "No result",
      ]

      kill()
      start([])
    }
  })
}

// In No. 26, Ann has ranked House, Generous, Flat, and Bo has ranked House, Flat, Generous.
test "an open ballot shows the same figures, and counts its two votes with two more"
    with scenarios, test_tabs {
  play_on_saved_data(() => {
    members = ["ann", "bo", "cy", "di"].map(name => signed_in(name))
    expect members.map(it => overshoots(it, 26))
      == [[22, 22, 10, 0], [0, 22, 22, 10], [10, 22, 0, 22], [10, 22, 0, 22]]
    expect members[0].open_tab("/ballots/26").texts(css(".ranked .figure-number"))
      == ["Fig. 3", "Fig. 1", "Fig. 2", "Fig. 4"]

    for member in members[2..] { member.send(casting(26, [1, 2, 4, 3])) }

    kill()
    start([])
    signed_in("lena").send(Server.closing.close(26))
    expect result_of(26) == "House wins | 1.25 | 0.00 | House 1.00 | Generous 2.25 | Flat 2.75"
  })
}

test "a draft is as it was saved, and has one ranking, as does another round"
    with scenarios, test_tabs {
  play_on_saved_data(() => {
    lena = signed_in("lena")
    draft = copy lena.send(Server.drafts.mine())[0]
    expect draft.plan == titled("Saved earlier")
    expect lena.open_tab("/drafts/{draft.id}").is_checked("One ranking for both sizes")

    lena.send(Server.closing.close(26))
    for number in [1, 3, 20, 26] {
      tab = lena.open_tab("/ballots/{number}")
      tab.click("Draft another round")
      expect tab.is_checked("One ranking for both sizes")
    }
  })
}
