// How rankings are counted. This is a Borda count with the duplicate struck out, so the duplicate
// only measures how well people could see.
//
// Averaging the twins would steady their version's score, which would change its odds. Striking one
// out leaves exactly the contest that there would have been without it.

// What a figure shows. A version is known by its position in the lead's list.
pub type Proof = version(Int) | duplicate

// These are sums over the voters, so that comparing them needs no rounding.
pub data Tally { voters: Int, place_totals: List<Int>, gap_total: Int }

// Each ranking lists every proof once, best first. `twin` is the version that was duplicated.
pub fn tally(rankings: [List<Proof>], version_count: Size, twin: Int) -> Tally {
  claim result.voters == rankings.size and result.place_totals.size == version_count
  claim every version in 0..version_count {
    result.place_totals[version] == rankings.sum(ranking => 1 + rivals_above(ranking, version))
  }

  claim result.gap_total == rankings.sum(ranking => proofs_between_twins(ranking, twin))

  Tally {
    voters: rankings.size,
    place_totals: List.filled_by(
      version_count,
      version => rankings.sum(ranking => place(ranking, version)),
    ),
    gap_total: rankings.sum(ranking => twin_gap(ranking, twin)),
  }
}

// A version's place among the versions, where the best is 1.
pub fn place(ranking: [Proof], version: Int) -> Int {
  claim result == 1 + rivals_above(ranking, version)

  spec above = ranked_above(ranking, :version(version))
  spec counted_above = above.filter(it => it is not :duplicate)
  spec counted_rest = ranking[above.size..].filter(it => it is not :duplicate)

  // Split the ranking at this version, and strike the duplicate out of each part.
  prove ranking.filter(it => it is not :duplicate) == counted_above + counted_rest
  prove not counted_above.has(:version(version))
  prove counted_above.size == rivals_above(ranking, version)
  prove if ranking.has(:version(version)) { counted_rest.first() == Proof.version(version) }
  position(ranking.filter(it => it is not :duplicate), :version(version)) + 1
}

// How many proofs were ranked between the twins.
pub fn twin_gap(ranking: [Proof], twin: Int) -> Int {
  claim result == proofs_between_twins(ranking, twin)
  claim 0 <= result <= ranking.size - 2

  (position(ranking, :version(twin)) - position(ranking, :duplicate)).abs() - 1
}

fn position(ranking: [Proof], wanted: Proof) -> Size {
  ranking.find(wanted) else panic("a ranking has every proof")
}

// The claims say what's counted in these terms, which share no helper with the code.
spec fn ranked_above(ranking: [Proof], wanted: Proof) -> [Proof] {
  ranking[..(ranking.find(wanted) else ranking.size)]
}

pub spec fn rivals_above(ranking: [Proof], version: Int) -> Int {
  ranked_above(ranking, :version(version)).count(it => it is :version(_))
}

pub spec fn proofs_between_twins(ranking: [Proof], twin: Int) -> Int {
  between(ranking, :version(twin), :duplicate).size
    + between(ranking, :duplicate, :version(twin)).size
}

// It's empty unless `upper` is the higher of the two.
spec fn between(ranking: [Proof], upper: Proof, lower: Proof) -> [Proof] {
  above = ranked_above(ranking, lower)
  at = above.find(upper) else return []
  above[at + 1..]
}

// Take any ranking of the versions alone, and put the duplicate anywhere in it. Every version is
// counted in the place that it had before.
pub proof fn duplicate_gives_no_advantage(
  ranking: [Proof],
  above: [Proof],
  below: [Proof],
  version: Int,
) {
  require (above + below).all(it => it is not :duplicate)
  require ranking == above + [Proof.duplicate] + below
  claim if (above + below).find(:version(version)) is some(at) { place(ranking, version) == at + 1 }
}

// Whichever twin is ranked higher, the gap is the number of proofs that were put between them. It's
// also how far their version would move if the other were counted, so it's in the units of a lead.
pub proof fn gap_is_how_far_the_twins_disagree(
  ranking: [Proof],
  swapped: [Proof],
  above: [Proof],
  middle: [Proof],
  below: [Proof],
  twin: Int,
) {
  require (above + middle + below).all(it => it != :version(twin) and it != :duplicate)
  require ranking == above + [Proof.version(twin)] + middle + [Proof.duplicate] + below
  require swapped == above + [Proof.duplicate] + middle + [Proof.version(twin)] + below
  claim twin_gap(ranking, twin) == middle.size and twin_gap(swapped, twin) == middle.size
  claim place(swapped, twin) - place(ranking, twin) == middle.size
}

pub type Verdict = clear | too_close | tied | could_be_luck

// If several tie for first, `winner` is the earliest of them and the lead is 0.
pub data Decision { winner: Size, lead_total: Int, verdict: Verdict }

pub fn Tally.decide(self) -> Decision {
  require @place_totals.size >= 2

  spec totals = @place_totals

  // The lead is the distance from the winner to the nearest other version, and none is ahead.
  claim result.winner < totals.size and result.lead_total >= 0
  claim every other in 0..totals.size {
    other == result.winner or totals[other] - totals[result.winner] >= result.lead_total
  }

  claim any other in 0..totals.size {
    other != result.winner and totals[other] - totals[result.winner] == result.lead_total
  }

  claim every earlier in 0..result.winner { totals[earlier] > totals[result.winner] }
  claim result.verdict is not :could_be_luck
  claim (result.verdict is :tied) == (result.lead_total == 0)
  claim (result.verdict is :too_close) == (0 < result.lead_total < @gap_total)

  // Nobody is told that they could see a winner while any rival is closer to it than the twins
  // were.
  claim if result.verdict is :clear {
    every other in 0..totals.size {
      other == result.winner or totals[other] - totals[result.winner] >= max(@gap_total, 1)
    }
  }

  (winner, runner_up) = best_two(@place_totals)
  lead_total = @place_totals[runner_up] - @place_totals[winner]
  Decision { winner, lead_total, verdict: @judge(lead_total) }
}

// What to call a lead of this size.
pub fn Tally.judge(self, lead_total: Int) -> Verdict {
  if lead_total == 0 { :tied } else if lead_total < @gap_total { :too_close } else { :clear }
}

// What the standings say of first place's lead over a version.
pub type Mark = unmarked | too_close | could_be_luck

// What a count was called. It has a mark for each version, in the lead's order. `needed` is how
// many voters had to prefer first place to each rival, if it had to beat guessing. How many did is
// never saved.
pub data Ruling { verdict: Verdict, marks: List<Mark>, needed: Int? = none }

pub fn Tally.rule_by_gap(self) -> Ruling {
  require @place_totals.size >= 2
  claim result.follows_gap(self) and result.ignores_guessing()

  decision = @decide()
  best = @place_totals[decision.winner]
  marks = List.filled_by(@place_totals.size, version => {
    is_close = version != decision.winner and @judge(@place_totals[version] - best) is not :clear
    if is_close { Mark.too_close } else { Mark.unmarked }
  })

  Ruling { verdict: decision.verdict, marks }
}

// If several tie for first, this is the earliest of them.
pub spec fn Tally.is_first(self, version: Int) -> Bool {
  0 <= version < @place_totals.size and every other, total in @place_totals {
    @place_totals[version] < total or (@place_totals[version] == total and version <= other)
  }
}

pub spec fn Ruling.follows_gap(self, totals: Tally) -> Bool {
  @marks.size == totals.place_totals.size and every first, best in totals.place_totals {
    if totals.is_first(first) {
      (@verdict is :tied)
          == (any rival, total in totals.place_totals { rival != first and total == best })
        and (@verdict is :tied | :too_close) == @marks.has(:too_close)
        and every rival, total in totals.place_totals {
          (@marks[rival] is :too_close)
            == (rival != first and total - best < max(totals.gap_total, 1))
        }
    }
  }
}

pub spec fn Ruling.ignores_guessing(self) -> Bool {
  @verdict is not :could_be_luck and not @marks.has(:could_be_luck) and @needed is none
}

// Returns the positions of the two lowest totals.
fn best_two(totals: [Int]) -> (Size, Size) {
  require totals.size >= 2
  claim result.0 < totals.size and result.1 < totals.size and result.0 != result.1
  claim totals[result.0] <= totals[result.1]
  claim every i in 0..totals.size { i == result.0 or totals[result.1] <= totals[i] }
  claim every i in 0..result.0 { totals[result.0] < totals[i] }

  var first: Size = 0, second: Size = 1
  if totals[1] < totals[0] { (first, second) = (1, 0) }
  for next in 2..totals.size {
    // They're the best two so far, and `first` is the earliest of any that tie.
    invariant first < next and second < next and first != second and totals[first] <= totals[second]
    invariant every i in 0..next { i == first or totals[second] <= totals[i] }
    invariant every i in 0..first { totals[first] < totals[i] }

    if totals[next] < totals[first] {
      (first, second) = (next, first)
    } else if totals[next] < totals[second] {
      second = next
    }
  }

  (first, second)
}
