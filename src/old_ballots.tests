// Ballots from before there were rolls. The journal was saved in a scene by that program, at commit
// 77e95e2. Lena is a lead, and Ann, Bo, Cy, Di and Ed are members.
import gzip
import test_tabs { css }
import server/scenarios { kill, start, wait }
import ./helpers/accounts { joined, signed_in }
import ./helpers/lettered { vote_by_letters }
import ./helpers/pages { result_in }
import ./main { play_on }

const journal: [u8] = embed "old_ballots.journal.gz"

pub fn play_on_old_data(scene: fn()) {
  play_on([("data/state.1", gzip.decompress(journal, max_output: 1_000_000))], () => {
    wait(72h)  // Every scene sends the same idempotency keys, so the journal's have to expire.
    scene()
  })
}

fn result_of(number: Int) -> Text { result_in(signed_in("ed").open_tab("/ballots/{number}")) }

// These are what that program showed. In No. 5 the lead equals the gap, and No. 12 had two voters.
test "a ballot that had closed reads as it did" with scenarios, test_tabs {
  set_time_limit(120s)
  play_on_old_data(() => {
    for _ in 0..2 {
      expect [1, 5, 8, 10, 12].map(number => result_of(number)) == [
        "A wins | 1.00 | 0.00 | A 1.00 | B 2.00",
        "A wins | 1.00 | 1.00 | A 1.00 | B 2.00",
        "Too close to see | 0.60 | 1.00 | A 1.20 | B Too close to see 1.80",
        "Too close to see | 0.00 | 0.00 | B 1.50 | C Too close to see 1.50 | A 3.00",
        "No result",
      ]

      expect signed_in("ed")
        .open_tab("/ballots/12")
        .has_text(css("#verdict"), "Fewer than 3 members")
      kill()
      start([])
    }
  })
}

// In No. 3, Ann and Bo have ranked A above B.
test "a ballot that was open takes a newcomer's vote, and three agreeing voters win it"
    with scenarios, test_tabs {
  play_on_old_data(() => {
    expect joined("eve").open_tab("/ballots/3").count(css("#roll")) == 0
    vote_by_letters("eve", 3, "A*B")
    tab = signed_in("lena").open_tab("/ballots/3")
    tab.click("Close the ballot…")
    expect tab.is_visible("Voting ends, and everyone sees the labels and the result.")
    tab.click("Close it")
    expect result_of(3) == "A wins | 1.00 | 0.00 | A 1.00 | B 2.00"
    expect not tab.screen().contains("guessing")
  })
}
