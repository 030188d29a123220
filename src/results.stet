// What a member is shown once a ballot has closed.
import server/backend { User }
import ../share/design { Settings }
import ../share/plan { Sheet, Versions }
import ./access
import ./ballot { Counted, Outcome }
import ./counting { Proof, Tally, twin_gap }
import ./judging { Mark, Ruling, Verdict }
import ./seal { Seal }
import ./state { State }

// Versions that tie share a place.
pub data Standing { place: Int, label: Text, settings: Settings, place_total: Int, mark: Mark }

// The standings start with first place. Divide a total by `voters` for its average. `needed` is how
// many had to prefer it to each rival, unless the ballot is from before there were rolls.
pub data Count {
  voters: Int,
  standings: List<Standing>,
  lead_total: Int,
  gap_total: Int,
  verdict: Verdict,
  needed: Int?,
}

pub type Appearance = only | counted_twin | duplicate

// One of the user's own figures.
pub data Unmasked { label: Text, settings: Settings, appearance: Appearance, my_place: Int? }

// There's no count if too few voted on it. `my_gap` is how many figures the user put between the
// twins.
pub data SheetReport { key sheet: Sheet, count: Count?, figures: List<Unmasked>, my_gap: Int? }

// `unbeaten` has the labels of the versions that weren't beaten at either size, in the draft's
// order. It's none unless both sizes were counted.
pub data Report { twin_label: Text, sheets: List<SheetReport>, unbeaten: List<Text>? }

// It's none while the ballot is open.
export query report(user: User, db: State, number: Int) -> Report? {
  claim succeeds == db.ballots.has(number)
  claim if succeeds {
    (result is none) == (db.ballots.row(number)?.outcome is none)
  }

  claim if succeeds
      and result is some(shown)
      and db.ballots.row(number) is some(closed)
      and closed.outcome is some(saved) {
    shown.twin_label == saved.seal.versions[saved.seal.twin].label
      and shown.unbeaten == unbeaten_in(saved)
      and shown.sheets.map(it => it.sheet) == closed.question.sheets()
      and every it in shown.sheets {
        it.is_true_to(saved, user.id, db.ranking_of(number, it.sheet, user.id))
      }
  }

  closed = access.find_ballot(db, number)
  outcome = try closed.outcome
  Report {
    twin_label: outcome.seal.version_in(:duplicate).label,
    sheets: closed.question.sheets().map(sheet => {
      report_on(outcome, sheet, user.id, access.own_ranking(db, user, number, sheet))
    }),
    unbeaten: unbeaten_in(outcome),
  }
}

// The gap that they're shown as their own is what their ranking added to the total.
spec fn SheetReport.is_true_to(self, saved: Outcome, member_id: Str, cast: [Int]) -> Bool {
  @count == count_of(saved, @sheet)
    and @figures == unmask(saved.seal, @sheet, member_id, cast)
    and if cast.size == 0 {
      @my_gap is none
    } else {
      @my_gap is some(gap)
        and gap == counting.proofs_between_twins(
          saved.seal.unshuffle(@sheet, member_id, cast),
          saved.seal.twin,
        )
    }
}

fn report_on(outcome: Outcome, sheet: Sheet, member_id: Str, ranking: [Int]) -> SheetReport {
  broken = outcome.seal
  SheetReport {
    sheet,
    count: count_of(outcome, sheet),
    figures: unmask(broken, sheet, member_id, ranking),
    my_gap: if ranking.is_empty() {
      none
    } else {
      twin_gap(broken.unshuffle(sheet, member_id, ranking), broken.twin)
    },
  }
}

pub fn count_of(outcome: Outcome, sheet: Sheet) -> Count? {
  claim if outcome.counted.get(sheet) is some(saved) {
    result == arrange(outcome.seal.versions, saved.tally, saved.ruling)
  } else {
    result is none
  }

  counted = try outcome.counted.get(sheet)
  arrange(outcome.seal.versions, counted.tally, counted.ruling)
}

// This only arranges what closing saved.
fn arrange(versions: Versions, totals: Tally, ruled: Ruling) -> Count {
  require totals.place_totals.size == versions.size and ruled.marks.size == versions.size
  claim result.voters == totals.voters and result.gap_total == totals.gap_total
  claim result.verdict == ruled.verdict and result.needed == ruled.needed

  // Each version is listed once, with its own label, settings, total and mark.
  claim result.standings.size == versions.size and every i, version in versions {
    any it in result.standings {
      it.label == version.label
        and it.settings == version.settings
        and totals.place_totals.get(i) == it.place_total
        and ruled.marks.get(i) == it.mark
    }
  }

  claim result.is_in_order()
  claim result.has_right_places()

  // Every ruling that's saved follows the gap.
  claim if ruled.follows_gap(totals) { result.has_right_verdict() and result.marks_close_rivals() }

  var standings = List<Standing>()
  for i, version in versions {
    place_total = totals.place_totals[i]
    standings.push(Standing {
      place: 1 + totals.place_totals.count(other => other < place_total),
      label: version.label,
      settings: version.settings,
      place_total,
      mark: ruled.marks[i],
    })
  }

  spec unsorted = standings
  prove every it in unsorted {
    it.place == 1 + unsorted.count(rival => rival.place_total < it.place_total)
  }

  // The sort is stable, so in a tie the earliest comes first, as it does in the ruling.
  standings.sort_by(standing => standing.place_total)
  prove any first, it in unsorted { totals.is_first(first) and standings[0] == it }

  Count {
    voters: totals.voters,
    standings,
    lead_total: standings[1].place_total - standings[0].place_total,
    gap_total: totals.gap_total,
    verdict: ruled.verdict,
    needed: ruled.needed,
  }
}

// These check a count as its reader could, with only what's in it.
spec fn Count.is_in_order(self) -> Bool {
  every j in 0..@standings.size {
    every i in 0..j { @standings[i].place_total <= @standings[j].place_total }
  }
}

spec fn Count.has_right_places(self) -> Bool {
  every it in @standings {
    it.place == 1 + @standings.count(rival => rival.place_total < it.place_total)
  }
}

spec fn Count.has_right_verdict(self) -> Bool {
  @standings.size >= 2
    and @lead_total == @standings[1].place_total - @standings[0].place_total
    and (@verdict is :tied) == (@lead_total == 0)
    and (@verdict is :clear | :could_be_luck) == (@lead_total > 0 and @lead_total >= @gap_total)
}

spec fn Count.marks_close_rivals(self) -> Bool {
  every i, it in @standings {
    (it.mark is :too_close)
      == (i > 0 and it.place_total - @standings[0].place_total < max(@gap_total, 1))
  }
}

// This too only reads what closing saved.
fn unbeaten_in(outcome: Outcome) -> List<Text>? {
  claim (result is not none) == (outcome.counted.has(:text) and outcome.counted.has(:display))
  claim if result is some(labels)
      and outcome.counted.get(:text) is some(text)
      and outcome.counted.get(:display) is some(display) {
    labels
      == range_list(0, outcome.seal.versions.size)
        .filter(i => not is_beaten(text, i) and not is_beaten(display, i))
        .map(i => outcome.seal.versions[i].label)
  }

  (text, display) = (try outcome.counted.get(:text), try outcome.counted.get(:display))
  var labels = List<Text>()
  for i, version in outcome.seal.versions {
    if not is_beaten(text, i) and not is_beaten(display, i) { labels.push(version.label) }
  }

  labels
}

fn is_beaten(counted: Counted, version: Size) -> Bool {
  require version < counted.tally.place_totals.size and version < counted.ruling.marks.size
  claim result
    == not (counted.tally.place_totals.all(it => counted.tally.place_totals[version] <= it)
      or counted.ruling.marks[version] is :too_close | :could_be_luck)

  totals = counted.tally.place_totals
  counted.ruling.marks[version] is :unmarked and totals.any(it => it < totals[version])
}

// Nobody is told to give up a version unless first place led it by as much as the twins' gap, and
// beat guessing against it. Nor is one that did lose like that said to hold up.
pub proof fn only_a_real_loss_beats_a_version(
  counted: Counted,
  rankings: [List<Proof>],
  first: Size,
  version: Size,
) {
  require version < counted.tally.place_totals.size and counted.tally.is_first(first)
  require counted.ruling.follows_gap(counted.tally)
  require counted.ruling.follows_guessing(counted.tally, rankings)
  claim is_beaten(counted, version)
    == (counted.tally.place_totals[version] - counted.tally.place_totals[first]
        >= max(counted.tally.gap_total, 1)
      and judging.beats(rankings, first, version))
}

fn unmask(broken: Seal, sheet: Sheet, member_id: Str, ranking: [Int]) -> List<Unmasked> {
  claim result.size == broken.versions.size + 1
  claim every i, shown in broken.shuffle(sheet, member_id) {
    result[i].label == broken.version_in(shown).label
      and result[i].settings == broken.version_in(shown).settings
      and (result[i].appearance is :duplicate) == (shown is :duplicate)
      and (result[i].appearance is :counted_twin) == (shown == :version(broken.twin))
  }

  claim every i, it in result {
    if it.my_place is some(place) {
      ranking.get(place - 1) == i + 1
    } else {
      not ranking.has(i + 1)
    }
  }

  var figures = List<Unmasked>()
  for i, shown in broken.shuffle(sheet, member_id) {
    version = broken.version_in(shown)
    figures.push(Unmasked {
      label: version.label,
      settings: version.settings,
      appearance: match shown {
        :duplicate => :duplicate
        :version(index) => if index == broken.twin { :counted_twin } else { :only }
      },
      my_place: ranking.find(i + 1).map(at => at + 1),
    })
  }

  figures
}
