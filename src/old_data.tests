// Data that earlier releases saved still opens, and reads as it did.
import test_tabs { css }
import server/scenarios { checkpoint, kill, start }
import ./closing
import ./drafts
import ./helpers/accounts { joined, mailed, signed_in }
import ./helpers/ballot_calls { cast_by, casting, overshoots }
import ./helpers/journals { before_reminders, before_rolls, before_sheets, play_on_old_data }
import ./helpers/lettered { vote_by_letters }
import ./helpers/pages { page_of, result_in }
import ./helpers/samples { titled }
import ./reminders

fn result_of(number: Int) -> Text { result_in(page_of("ed", number)) }

// ## From before there were rolls

// These are what that program showed. In No. 5 the lead equals the gap, and No. 12 had two voters.
test "a ballot that had closed reads as it did" with scenarios, test_tabs {
  set_time_limit(120s)
  play_on_old_data(before_rolls, () => {
    for _ in 0..2 {
      expect [1, 5, 8, 10, 12].map(number => result_of(number)) == [
        "A wins | 1.00 | 0.00 | A 1.00 | B 2.00",
        "A wins | 1.00 | 1.00 | A 1.00 | B 2.00",
        "Too close to see | 0.60 | 1.00 | A 1.20 | B Too close to see 1.80",
        "Too close to see | 0.00 | 0.00 | B 1.50 | C Too close to see 1.50 | A 3.00",
        "No result",
      ]

      expect page_of("ed", 12).has_text(css("#verdict"), "Fewer than 3 members")
      kill()
      start([])
    }
  })
}

// In No. 3, Ann and Bo have ranked A above B.
test "a ballot that was open takes a newcomer's vote, and three agreeing voters win it"
    with scenarios, test_tabs {
  play_on_old_data(before_rolls, () => {
    expect joined("eve").open_tab("/ballots/3").count(css("#roll")) == 0
    vote_by_letters("eve", 3, "A*B")
    tab = signed_in("lena").open_tab("/ballots/3")
    tab.click("Close the ballot…")
    expect tab.is_visible("Voting ends, and everyone sees the labels and the result.")
    tab.click("Close it")
    expect result_of(3) == "A wins | 1.00 | 0.00 | A 1.00 | B 2.00"
    expect not tab.screen().contains("guessing")
  })
}

// ## From before there were sheets

// These are what that program showed. Nos. 1 and 3 have no roll, and it closed all but No. 1.
test "a closed ballot keeps its verdict, marks and totals" with scenarios, test_tabs {
  set_time_limit(120s)
  play_on_old_data(before_sheets, () => {
    for _ in 0..2 {
      expect [1, 3, 20, 23, 24, 25].map(number => result_of(number)) == [
        "A wins | 1.00 | 0.00 | A 1.00 | B 2.00",
        "A wins | 1.00 | 0.00 | A 1.00 | B 2.00",
        "A wins | 1.00 | 0.00 | A 1.00 | B 2.00 | C 3.00",
        "Could be luck | 0.20 | 0.00 | A 1.40 | B Could be luck 1.60 | C 3.00",
        "Too close to see | 0.60 | 1.00 | A 1.20 | B Too close to see 1.80",
        "No result",
      ]

      kill()
      start([])
    }
  })
}

// In No. 26, Ann has ranked House, Generous, Flat, and Bo has ranked House, Flat, Generous.
test "an open ballot shows the same figures, and counts its two votes with two more"
    with scenarios, test_tabs {
  play_on_old_data(before_sheets, () => {
    members = ["ann", "bo", "cy", "di"].map(name => signed_in(name))
    expect members.map(it => overshoots(it, 26))
      == [[22, 22, 10, 0], [0, 22, 22, 10], [10, 22, 0, 22], [10, 22, 0, 22]]
    expect members[0].open_tab("/ballots/26").texts(css(".ranked .figure-number"))
      == ["Fig. 3", "Fig. 1", "Fig. 2", "Fig. 4"]

    for member in members[2..] { member.send(casting(26, [1, 2, 4, 3])) }

    kill()
    start([])
    signed_in("lena").send(Server.closing.close(26))
    expect result_of(26) == "House wins | 1.25 | 0.00 | House 1.00 | Generous 2.25 | Flat 2.75"
  })
}

test "a draft is as it was saved, and has one ranking, as does another round"
    with scenarios, test_tabs {
  play_on_old_data(before_sheets, () => {
    lena = signed_in("lena")
    draft = copy lena.send(Server.drafts.mine())[0]
    expect draft.plan == titled("Saved earlier")
    expect lena.open_tab("/drafts/{draft.id}").is_checked("One ranking for both sizes")

    lena.send(Server.closing.close(26))
    for number in [1, 3, 20, 26] {
      tab = lena.open_tab("/ballots/{number}")
      tab.click("Draft another round")
      expect tab.is_checked("One ranking for both sizes")
    }
  })
}

// ## From before there were reminders

test "an open ballot can have a reminder at once, and keeps its figures and rankings"
    with scenarios {
  play_on_old_data(before_reminders, () => {
    since = checkpoint()
    signed_in("lena").send(Server.reminders.send(1))
    expect mailed(since) == ["admin", "bo", "cy"]

    members = ["admin", "ann", "bo", "cy", "lena"].map(name => signed_in(name))
    expect members.map(it => overshoots(it, 1))
      == [[10, 22, 10, 0], [22, 10, 0, 10], [10, 10, 22, 0], [22, 0, 10, 10], [10, 10, 22, 0]]
    expect members.map(it => cast_by(it, 1)) == [[], [2, 4, 1, 3], [], [], [4, 3, 1, 2]]
  })
}
