// Data that earlier releases of this program saved, each in a scene.
import gzip
import server/scenarios { wait }
import ../main { play_on }

// From commit 77e95e2. Lena is a lead, and Ann, Bo, Cy, Di and Ed are members.
pub const before_rolls: [u8] = embed "before_rolls.journal.gz"

// From commit 67757c6, which started on the journal above, and added to it.
pub const before_sheets: [u8] = embed "before_sheets.journal.gz"

// From commit dac0831. Lena leads No. 1, whose roll is Admin, Ann, Bo, Cy and Lena. She and Ann
// have voted.
pub const before_reminders: [u8] = embed "before_reminders.journal.gz"

pub fn play_on_old_data(journal: [u8], scene: fn()) {
  play_on([("data/state.1", gzip.decompress(journal, max_output: 1_000_000))], () => {
    wait(144h)  // Every scene sends the same idempotency keys, so the journal's have to expire.
    scene()
  })
}
