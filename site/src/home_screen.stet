// The first screen, which is the manual's table of contents.
import icons { Icon }
import locale
import router
import widgets/relative_time { RelativeTime }
import ../../share/design { Settings }
import ../../share/face { Face }
import ../../share/plan { Question, Sheet }
import ../../src/ballots { Summary }
import ../../src/drafts
import ./layout { Shell }
import ./result_wording { headline }
import ./specimen { Word }
import ./wording { isolated, sheet_name, turnouts }
import ../../src/account

view HomeScreen() at "/" in Shell {
  live me = await Server.account.me()
  live all = await Server.ballots.list()
  live my_drafts = await Server.drafts.mine()
  live open = @all.filter(ballot => ballot.closed_at is none)
  live closed = @all.filter(ballot => ballot.closed_at is not none)

  <header>
    <hgroup>
      <h1>"Ballots"</h1>
      <p>"Unlabeled proofs, secret rankings, and one hidden duplicate to keep everyone honest."</p>
    </hgroup>
    if @me.is_lead {
      <button
        class="primary"
        on.click={
          id = await Server.drafts.start()
          router.push("/drafts/{id}")
        }
      >
        <Icon name={icons.plus}/>"New ballot"
      </button>
    }
  </header>
  <section id="open">
    <h2>"Open for voting"</h2>
    if @open.is_empty() {
      <p class="empty">
        "Nothing is up for a vote. A ballot appears here when a lead designer opens it."
      </p>
    } else {
      <ul class="contents">
        for ballot in @open { <OpenEntry ballot={ballot}/> }
      </ul>
    }
  </section>
  if not @my_drafts.is_empty() {
    <section id="drafts">
      <h2>"Your drafts"</h2>
      <ul class="contents">
        for draft in @my_drafts {
          <Entry question={draft.plan.question} href="/drafts/{draft.id}">
            view details() { "{draft.plan.versions.size} versions" }
            <span class="badge">"Only you can see it"</span>
          </Entry>
        }
      </ul>
    </section>
  }
  if not @closed.is_empty() {
    <section id="closed">
      <h2>"Closed"</h2>
      <ul class="contents">
        for ballot in @closed { <ClosedEntry ballot={ballot}/> }
      </ul>
    </section>
  }
}

view OpenEntry(ballot: Summary) {
  live uncast = ballot.sheets.filter(it => not it.has_voted).map(it => it.sheet)

  <Entry question={ballot.question} href="/ballots/{ballot.number}">
    view details() {
      "No. {ballot.number} · {isolated(ballot.lead_name)} · {turnouts(ballot)}"
      if ballot.deadline is some(deadline) { " · Closes " <RelativeTime at={deadline}/> }
    }
    if @uncast.is_empty() {
      <span class="badge success">"You've voted"</span>
    } else if ballot.is_admitted {
      <span class="badge warning">{call_to_vote(@uncast)}</span>
    } else {
      <span class="badge">"You aren't on its roll"</span>
    }
  </Entry>
}

fn call_to_vote(uncast: [Sheet]) -> Text {
  match uncast {
    [:both] => "Needs your vote"
    [only] => "{sheet_name(only)} needs your vote"
    else => "Text and Display need your vote"
  }
}

view ClosedEntry(ballot: Summary) {
  <Entry question={ballot.question} href="/ballots/{ballot.number}">
    view details() {
      "No. {ballot.number} · {isolated(ballot.lead_name)} · {turnouts(ballot)}"
      if ballot.closed_at is some(closed_at) { " · {locale.moment_date(closed_at)}" }
    }
    <span class="badge">{headline(ballot.sheets.map(it => it.count))}</span>
  </Entry>
}

view Entry(question: Question, href: Href, details: view(), children: view()) {
  <li>
    <div class="sort" aria-hidden="true">
      <Word face={Face(question.letter, Settings {})} word={question.letter.name}/>
    </div>
    <div class="entry">
      <a href={href}>{question.title}</a>
      <p class="caption">details()</p>
    </div>
    children()
  </li>
}
