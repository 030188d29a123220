// The last step before a draft becomes a ballot.
import calls { Seen }
import router
import widgets/dialog
import ../../share/plan { Plan, quorum }
import ../../src/opening
import ../../src/rolls { Listing }
import ./layout { Field }
import ./roll { RollList }

pub view OpenDialog(id: Text, seen: Seen<Plan>, roll: List<Listing>, on.close) {
  live version_count = seen.value.versions.size

  <dialog.Dialog aria-label="Open this ballot?" on.close={on.close()}>
    <form
      on.submit={
        number = await Server.opening.open(id, seen, form)
        router.replace("/ballots/{number}")
      }
    >
      <h2>"Open this ballot?"</h2>
      <p>
        "Members will rank {@version_count + 1} unlabeled figures: your {@version_count} versions, and a duplicate of one that's picked at random."
        if seen.value.question.sizes is :apart {
          " They'll rank them at text and display sizes apart, and each size needs {quorum} voters."
        }
      </p>
      <p>
        "After this nothing can be changed, and you'll be as blind as they are until it closes."
      </p>
      <div id="roll">
        <p>
          <b>"The roll has {roll.size.with_noun("person", "people")}."</b>
          " Nobody who is invited or enabled later can vote."
        </p>
        <div class="names"><RollList roll={roll}/></div>
      </div>
      if roll.size < quorum {
        <p class="alert warning" role="status">
          "A result needs {quorum} voters, so with this roll there can't be one. An admin can invite more people before you open it."
        </p>
      }
      <div>
        <Field label="Deadline" name="deadline" type="datetime-local"/>
        <small class="muted">"Optional. You can close the ballot yourself at any time."</small>
      </div>
      <footer>
        <button type="button" on.click={on.close()}>"Not yet"</button>
        <button class="primary">"Open the ballot"</button>
      </footer>
    </form>
  </dialog.Dialog>
}
