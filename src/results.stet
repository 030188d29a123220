// What a member is shown once a ballot has closed.
import server/backend { User }
import ../share/design { Settings }
import ./access
import ./ballot { Outcome }
import ./counting { Tally, Verdict, twin_gap }
import ./seal { Seal }
import ./state { State }

// Versions that tie share a place. `is_close` says that the winner's lead over it can't be seen.
pub data Standing { place: Int, label: Text, settings: Settings, place_total: Int, is_close: Bool }

// The standings start with the winner. Divide a total by `voters` for its average.
pub data Count {
  voters: Int,
  standings: List<Standing>,
  lead_total: Int,
  gap_total: Int,
  verdict: Verdict,
}

pub type Appearance = only | counted_twin | duplicate

// One of the user's own figures.
pub data Unmasked { label: Text, settings: Settings, appearance: Appearance, my_place: Int? }

// There's no count if too few voted. `my_gap` is how many figures the user put between the twins.
pub data Report { count: Count?, twin_label: Text, figures: List<Unmasked>, my_gap: Int? }

// It's none while the ballot is open.
export query report(user: User, db: State, number: Int) -> Report? {
  outcome = try access.find_ballot(db, number).outcome
  (broken, ranking) = (outcome.seal, access.own_ranking(db, user, number))
  Report {
    count: count_of(outcome),
    twin_label: broken.version_in(:duplicate).label,
    figures: unmask(broken, user.id, ranking),
    my_gap: if ranking.is_empty() {
      none
    } else {
      twin_gap(broken.unshuffle(user.id, ranking), broken.twin)
    },
  }
}

pub fn count_of(outcome: Outcome) -> Count? {
  totals = try outcome.tally
  decision = totals.decide()
  best = totals.place_totals[decision.winner]
  var standings = List<Standing>()
  for i, version in outcome.seal.versions {
    place_total = totals.place_totals[i]
    standings.push(Standing {
      place: 1 + totals.place_totals.count(other => other < place_total),
      label: version.label,
      settings: version.settings,
      place_total,
      is_close: i != decision.winner and totals.judge(place_total - best) is not :clear,
    })
  }

  Count {
    voters: totals.voters,
    standings: standings.sorted_by(standing => standing.place),
    lead_total: decision.lead_total,
    gap_total: totals.gap_total,
    verdict: decision.verdict,
  }
}

fn unmask(broken: Seal, member_id: Str, ranking: [Int]) -> List<Unmasked> {
  var figures = List<Unmasked>()
  for i, shown in broken.shuffle(member_id) {
    version = broken.version_in(shown)
    figures.push(Unmasked {
      label: version.label,
      settings: version.settings,
      appearance: match shown {
        :duplicate => :duplicate
        :version(index) => if index == broken.twin { :counted_twin } else { :only }
      },
      my_place: ranking.find(i + 1).map(at => at + 1),
    })
  }

  figures
}
