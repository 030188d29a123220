// What's said about a result, wherever there's a choice of words. Only a win has a "winner".
import locale
import ../../share/plan { Sheet }
import ../../src/results { Count, SheetReport }
import ./wording { about, isolated, sheet_name }

// There's a count for each of the ballot's sheets. No two of its versions have the same label.
pub fn headline(counts: [Count?]) -> Text {
  [text, display] = counts else return verdict_of(counts[0])
  if text is none and display is none { return "No result" }
  if winner_of(text) is some(winner) and winner_of(display) == winner {
    return "{isolated(winner)} wins at both sizes"
  }

  "{about(:text, verdict_of(text))} · {about(:display, verdict_of(display))}"
}

fn winner_of(counted: read Count?) -> Text? {
  count = try counted
  if count.verdict is :clear { count.standings[0].label } else { none }
}

pub fn verdict_of(counted: read Count?) -> Text {
  count = counted else return "No result"
  match count.verdict {
    :clear => "{isolated(count.standings[0].label)} wins"
    :too_close | :tied => "Too close to see"
    :could_be_luck => "Could be luck"
  }
}

pub fn explanation(count: Count) -> Text {
  (first, runner_up) = (isolated(count.standings[0].label), isolated(count.standings[1].label))
  match count.verdict {
    :clear if count.needed is not none => "Its lead over {runner_up} is at least as big as the gap between the identical twins, and it beats guessing against every rival, so it stands."
    :clear => "Its lead over {runner_up} is at least as big as the gap between the identical twins, so it stands."
    :too_close => "{first} came first, but its lead over {runner_up} is smaller than the gap between the identical twins."
    :could_be_luck => {
      rivals = count.standings.filter(it => it.mark is :could_be_luck).map(it => isolated(it.label))
      "{first} came first, but too few voters preferred it to {locale.list(rivals)} to rule out guessing."
    }
    :tied => {
      leaders = count.standings.filter(it => it.place == 1).map(it => isolated(it.label))
      "{locale.list(leaders)} tied for first."
    }
  }
}

pub fn lead_caption(count: Count) -> Str {
  if count.verdict is :clear { "Winner's lead" } else { "First place's lead" }
}

pub fn first_place_caption(count: Count) -> Text {
  place = if count.verdict is :tied { "Joint first" } else { "First place" }
  "{place} · {isolated(count.standings[0].label)}"
}

pub fn standings_caption(count: Count) -> Text {
  start = if count.verdict is :clear { "the winner" } else { "first place" }
  "Average places with the duplicate struck out, where lower is better. The hatching is the twins' gap, measured from {start}."
}

pub fn why_withheld(sheet: Sheet, quorum: Int) -> Text {
  if sheet is :both {
    "Fewer than {quorum} members voted. Totals would give their rankings away, so nothing was counted."
  } else {
    "Fewer than {quorum} members voted on {sheet_name(sheet)}. Totals would give their rankings away, so it wasn't counted."
  }
}

pub fn describe_gap(report: SheetReport) -> Text {
  gap = report.my_gap else {
    if report.sheet is :both { return "You didn't vote in this ballot." }
    return "You didn't vote on {sheet_name(report.sheet)}."
  }

  placing: Text = if gap == 0 {
    "You ranked the twins side by side."
  } else {
    "You put {gap.with_noun("figure", "figures")} between the twins."
  }

  "{placing} Only you are shown this, though the totals may give it away."
}
