// The admins' list of accounts. For anyone else the query is refused, and they get the error page.
import locale
import widgets/dialog
import ../../src/people { Person }
import ../../src/roles { Role }
import ./layout { Field, Shell }
import ./wording { isolated }

view PeopleScreen() at "/people" in Shell {
  live everyone = await Server.people.list()

  <title>"People"</title>
  <hgroup>
    <h1>"People"</h1>
    <p>
      "Everyone here votes in the ballots that open after they're invited. A lead also prepares ballots, and an admin also keeps this list."
    </p>
  </hgroup>
  <div class="columns">
    <section class="wide">
      <h2>"Members"</h2>
      <ul class="list" tabindex="-1">
        for person in @everyone { <PersonRow person={person}/> }
      </ul>
    </section>
    <section><h2>"Invite someone"</h2><InvitationForm/></section>
  </div>
}

view InvitationForm() {
  <form
    on.submit={
      await Server.people.invite(form)
      form.reset()
    }
  >
    <Field label="Their name" name="name" required autocomplete="off"/>
    <Field label="Their email" name="email" type="email" required autocomplete="off"/>
    <label>
      "Their role"
      <select name="role">
        for role in Role.all key role {
          <option value={role}>{role.name}</option>
        }
      </select>
    </label>
    <p class="muted">"An admin can demote or disable any other admin, including you."</p>
    <button class="primary">"Invite"</button>
  </form>
}

view PersonRow(person: Person) {
  <li tabindex="-1">
    <div>
      "{isolated(person.name)} ({person.email})"
      <small>
        {person.role.name}
        if person.is_invited { ", invited" }
        if person.is_disabled { ", disabled" }
      </small>
    </div>
    if person.may_change {
      for role in Role.all.filter(it => it != person.role) key role {
        <button
          class="small"
          aria-label="Make {person.email} {role.name}"
          on.click={await Server.people.set_role(person.id, role)}
        >
          "Make {role.name}"
        </button>
      }
      verb = if person.is_disabled { "Enable" } else { "Disable" }
      <button
        class="small"
        aria-label="{verb} {person.email}"
        on.click={await Server.people.set_disabled(person.id, not person.is_disabled)}
      >
        {verb}
      </button>
      if person.is_invited {
        <button
          class="small"
          aria-label="Delete {person.email}"
          on.click={await ask_to_delete(person)}
        >
          "Delete"
        </button>
      }
    }
  </li>
}

fn ask_to_delete(person: Person) {
  at_stake = await Server.people.votes_at_stake(person.id)
  is_sure = await dialog.confirm(
    "Delete the invitation for {isolated(person.name)}?",
    detail: cost_of_deleting(at_stake, person.is_disabled),
    accept: "Delete it",
    decline: "Keep it",
    is_destructive: true,
  )
  if is_sure { await Server.people.withdraw(person.id, at_stake) }
}

fn cost_of_deleting(at_stake: [Int], is_disabled: Bool) -> Text {
  if at_stake.is_empty() { return "Their link will stop working." }
  (ballots, them) = if at_stake.size == 1 { ("ballot", "it") } else { ("ballots", "them") }
  numbers = locale.list(at_stake.map(number => "No. {number}"))
  inviting = if is_disabled { "Enabling them and inviting" } else { "Inviting" }
  "They're on the roll of open {ballots} {numbers}, and would lose their vote in {them} for good. {inviting} them again without deleting sends a new link and keeps their place."
}
