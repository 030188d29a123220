// Turning a draft into a ballot.
import calls { Seen }
import codec
import server/backend { After, Tx, User }
import server/private_rows { Private }
import ../share/plan { Plan }
import ./access
import ./ballot { Ballot }
import ./roles { Role }
import ./rolls
import ./seal { Seal }
import ./state { State, seal_owner }

const longest_ballot = 24h * 366

// The page gets the ballot's number. A transaction can't draw random numbers, so they're drawn
// first.
// allow(mass-assignment): the plan is only compared.
export mutation open(
  _user: User,
  id: Text,
  seen: Seen<Plan>,
  deadline: Moment?,
) -> After<Opening, Int> {
  claim succeeds

  // The twin is one even draw among all the versions, and the seed is 32 fresh bytes.
  claim Random.below.calls.size <= 1
  claim if succeeds {
    any Random.below(choices) returned drawn {
      choices == seen.value.versions.size and result.value.twin == drawn
    }
  }

  claim if succeeds {
    any Random.bytes(size) returned bytes { size == 32 and result.value.seed == codec.hex(bytes) }
  }

  twin = Random.below(seen.value.versions.size)
  After(Opening { draft_id: id, seen, deadline, twin, seed: codec.hex(Random.bytes(32)) })
}

data Opening { draft_id: Text, seen: Seen<Plan>, deadline: Moment?, twin: Size, seed: Text }

Opening is backend.Change {
  fn save(self, user: User, edit db: State, edit tx: Tx) -> Int {
    // The other claims would hold if no ballot ever opened, or if one opened already past its
    // deadline.
    claim succeeds
      == (user.role >= Role.lead.rank()
        and (old db).drafts.row(@draft_id) == Private(user.id, @seen.value)
        and @seen.value.problems().is_empty()
        and if @deadline is some(due) { old tx.now < due <= old tx.now + 24h * 366 })

    // What's sealed is what the lead saw, with the twin and the seed that were drawn.
    claim if succeeds {
      db.sealed(result) is some(saved)
        and saved.versions == @seen.value.versions
        and saved.twin == @twin
        and saved.seed == @seed
    }

    // The draft goes, since it would show the labels.
    claim if succeeds { not db.drafts.has(@draft_id) }
    claim if succeeds {
      db.ballots.row(result) is some(opened)
        and opened.question == @seen.value.question
        and opened.deadline == @deadline
        and opened.roll == rolls.draw_up(old db, (old tx).members.list().items)
    }

    draft = access.draft(db, user, @draft_id)
    @seen.check_unchanged(draft)
    if draft.problems().first() is some(problem) { fail calls.invalid(problem) }
    if @deadline is some(deadline) { check_deadline(deadline, tx.now) }

    // Ballots are never deleted, so this number is free.
    number = db.ballots.size() + 1
    db.ballots.insert(number, Ballot {
      lead_id: user.id,
      question: draft.question,
      figure_count: draft.versions.size + 1,
      opened_at: tx.now,
      deadline: @deadline,
      roll: rolls.draw_up(db, tx.members.list().items),
    })

    // allow(slow-guard): there are at most six versions.
    sealed = Seal { versions: draft.versions, twin: @twin, seed: @seed }
    db.seals.insert(number, Private(seal_owner, sealed))
    db.drafts.remove(@draft_id)
    number
  }
}

fn check_deadline(deadline: Moment, now: Moment) {
  if deadline <= now {
    fail calls.invalid("That time has already passed.", field: "deadline")
  }

  if deadline > now + longest_ballot {
    fail calls.invalid("Choose a time within a year.", field: "deadline")
  }
}
