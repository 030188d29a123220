// Data from before there were reminders, which that program saved in a scene, at commit dac0831.
// Lena leads No. 1, whose roll is Admin, Ann, Bo, Cy and Lena. She and Ann have voted.
import gzip
import server/scenarios { checkpoint, wait }
import ./helpers/accounts { signed_in }
import ./helpers/ballot_calls { cast_by, overshoots }
import ./main { play_on }
import ./reminders { mailed, reminding }

const journal: [u8] = embed "before_reminders.journal.gz"

test "an open ballot can have a reminder at once, and keeps its figures and rankings"
    with scenarios {
  play_on([("data/state.1", gzip.decompress(journal, max_output: 1_000_000))], () => {
    wait(72h)  // Every scene sends the same idempotency keys, so the journal's have to expire.
    since = checkpoint()
    signed_in("lena").send(reminding())
    expect mailed(since) == ["admin", "bo", "cy"]

    members = ["admin", "ann", "bo", "cy", "lena"].map(name => signed_in(name))
    expect members.map(it => overshoots(it, 1))
      == [[10, 22, 10, 0], [22, 10, 0, 10], [10, 10, 22, 0], [22, 0, 10, 10], [10, 10, 22, 0]]
    expect members.map(it => cast_by(it, 1)) == [[], [2, 4, 1, 3], [], [], [4, 3, 1, 2]]
  })
}
