// The lead designer's bench, where a ballot's question and versions are made.
import calls
import drafts as kept_drafts
import editing { Draft }
import form_state
import icons { Icon }
import router
import widgets/dialog
import widgets/toasts
import ../../share/design { Letter, Settings, Version }
import ../../share/letters { alphabet }
import ../../share/plan {
  Plan, Question, free_label, max_versions, min_versions, split_words, usual_words,
}
import ../../src/drafts
import ../../src/rolls
import ./layout { Field, Shell }
import ./open_dialog { OpenDialog }
import ./version_editor { VersionEditor }

view DraftScreen(id: Text) at "/drafts/{id}" in Shell {
  live saved = await Server.drafts.one(id)
  live roll = await Server.rolls.upcoming()
  live decision = calls.deciding_on(@saved)
  var draft = Draft.of(@saved)
  var wants_to_open = false
  var is_opening = false
  live problems = @draft.value()?.problems() else []

  task guard_unsaved_work {
    run while form_state.is_dirty("bench")

    await router.ask_before_leaving("Leave without saving this draft?")
  }

  <title>"Draft ballot"</title>
  <hgroup>
    <p class="caption">"Draft · Only you can see it"</p>
    <h1>"Prepare a ballot"</h1>
  </hgroup>
  <form
    id="bench"
    edits={edit @draft}
    key={id}
    on.submit={
      await Server.drafts.save(id, form)
      if @draft.value() != @saved {
        toasts.show("You changed the draft while it was being saved. Press again to include that.")
      } else if @wants_to_open {
        @is_opening = true
      } else {
        toasts.show("The draft is saved.", kind: :success)
      }
    }
  >
    <kept_drafts.Autosave name="bench"/>
    <QuestionFields question={edit @draft.question}/>
    <VersionFields draft={edit @draft}/>
    if not @problems.is_empty() {
      <div class="alert warning" role="status">
        <ul id="problems">
          for i, problem in @problems key i { <li>{problem}</li> }
        </ul>
      </div>
    }
    <footer>
      <button on.click={@wants_to_open = false}>"Save draft"</button>
      <button class="primary" disabled={not @problems.is_empty()} on.click={@wants_to_open = true}>
        "Save and open…"
      </button>
      <button
        type="button"
        class="ghost end"
        on.click={
          if await dialog.confirm("Delete this draft?", accept: "Delete", is_destructive: true) {
            await Server.drafts.delete(id, @decision.seen)
            router.replace("/")
          }
        }
      >
        "Delete draft"
      </button>
    </footer>
  </form>
  if @is_opening {
    <OpenDialog id={id} seen={@decision.seen} roll={@roll} on.close={@is_opening = false}/>
  }
}

view QuestionFields(edit question: Draft<Question>) {
  // Words that the lead chose are left alone.
  fn suggest_words() {
    letter = @question.letter.value() else return
    if Letter.all.any(it => usual_words(it) == @question.words.text()) {
      @question.words.set(usual_words(letter))
    }
  }

  <div class="question">
    <Field label="Question" value={edit @question.title} required/>
    <label>
      "Letter on trial"
      <select value={edit @question.letter} on.change={suggest_words()}>
        for letter in Letter.all { <option value={letter.name}>{letter.name}</option> }
      </select>
    </label>
    <div>
      <Field label="Note to members" value={edit @question.note}/>
      <small class="muted">
        "Optional. Say what to look for, without hinting at your favorite."
      </small>
    </div>
    <div>
      <Field label="Test words" value={edit @question.words} autocapitalize="none"/>
      <small class="muted">"Spelled with " <span class="alphabet">{alphabet}</span></small>
    </div>
    <fieldset>
      <legend>"Text and display sizes"</legend>
      <label>
        <input type="radio" value="together" checked={edit @question.sizes}/>
        "One ranking for both sizes"
      </label>
      <label>
        <input type="radio" value="apart" checked={edit @question.sizes}/>"A ranking for each size"
      </label>
    </fieldset>
  </div>
}

view VersionFields(edit draft: Draft<Plan>) {
  live is_full = @draft.versions.size >= max_versions

  // A new version starts as a copy of the last, since it's usually one more step along a slider.
  fn add_version() {
    settings = @draft.versions.last()?.settings.value() else Settings {}
    label = free_label(@draft.versions.map(it => it.label.text()))
    @draft.versions.push(Draft.of(Version { id: Random.below(1 << 50), label, settings }))
  }

  <div class="row versions-heading">
    <h2>"Versions"</h2>
    <button
      type="button"
      class="end"
      aria-disabled={@is_full}
      on.click={if not @is_full { add_version() }}
    >
      <Icon name={icons.plus}/>"Add a version"
    </button>
  </div>
  <div class="plates" tabindex="-1">
    for i, _version in @draft.versions {
      <VersionEditor
        version={edit @draft.versions[i]}
        number={i + 1}
        letter={@draft.question.letter.value() else :o}
        words={split_words(@draft.question.words.text())}
        can_remove={@draft.versions.size > min_versions}
        on.remove={_ = @draft.versions.remove(i)}
      />
    }
  </div>
}
