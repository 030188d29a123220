// A member's ranking of one sheet, from their first press until it's cast.
import calls
import json { Json }
import router
import storage
import ../../share/plan { Sheet }
import ../../src/voting

// There's no ranking while the slip shows the saved one.
data Unsaved { ranking: List<Int>? = none }
Unsaved is Json

fn slot_name(number: Int, sheet: Sheet) -> Text {
  if sheet is :both { "ranking {number}" } else { "ranking {number} {sheet.name}" }
}

// Draws its content with the work on that sheet, which lasts as long as this does. `saved` is the
// ranking that the server has, which is empty until they vote.
pub view WithSlipWork(number: Int, sheet: Sheet, saved: List<Int>, content: view(slip_work)) {
  // A ranking is a secret, so only this tab keeps it, and a sign-out erases it. A notice that it
  // couldn't be kept would read as if the vote had failed.
  live unsaved =
    storage.slot(slot_name(number, sheet), Unsaved {}, area: :session, shows_notice: false)

  // If the helper made that slot itself, Stet 56 wouldn't build the server (`other-route`).
  live work = slip_work(number, sheet, saved, @unsaved)

  content(@work)
}

pub helper slip_work(number: Int, sheet: Sheet, saved: List<Int>, unsaved: storage.slot<Unsaved>) {
  pub live ranking = unsaved.value.ranking else saved

  pub live is_casting =
    Server.voting.cast.pending.any(it => it.args.number == number and it.args.sheet == sheet)

  pub live has_voted = not saved.is_empty()
  pub live is_saved = @has_voted and @ranking == saved and not @is_casting
  live decision = calls.deciding_on(saved)

  task guard_unsaved_work {
    run while @ranking != saved or @is_casting

    await router.ask_before_leaving("This ranking hasn't been cast. Leave anyway?")
  }

  // A ranking that's on its way is about to replace `saved`, so going back to that is a change too.
  pub fn change(to: List<Int>) {
    unsaved.set(if to == saved and not @is_casting { Unsaved {} } else { Unsaved { ranking: to } })
  }

  pub fn toggle(figure: Int) {
    change(
      if @ranking.has(figure) { @ranking.filter(it => it != figure) } else { @ranking + [figure] }
    )
  }

  pub fn undo_changes() { change(saved) }

  pub fn cast() {
    sent = @ranking
    await Server.voting.cast(number, sent, @decision.seen, sheet)

    // They may have moved a figure while that was on its way.
    if unsaved.value.ranking == sent { unsaved.set(Unsaved {}) }
  }
}
