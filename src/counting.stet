// How rankings are counted. This is a Borda count with the duplicate struck out, so the duplicate
// only measures how well people could see.
//
// Averaging the twins would steady their version's score, which would change its odds. Striking one
// out leaves exactly the contest that there would have been without it.

// What a figure shows. A version is known by its position in the lead's list.
pub type Proof = version(Int) | duplicate

// These are sums over the voters, so that comparing them needs no rounding.
pub data Tally { voters: Int, place_totals: List<Int>, gap_total: Int }

// Each ranking lists every proof once, best first. `twin` is the version that was duplicated.
pub fn tally(rankings: [List<Proof>], version_count: Size, twin: Int) -> Tally {
  claim result.voters == rankings.size and result.place_totals.size == version_count
  claim every version in 0..version_count {
    result.place_totals[version] == rankings.sum(ranking => 1 + rivals_above(ranking, version))
  }

  claim result.gap_total == rankings.sum(ranking => proofs_between_twins(ranking, twin))

  Tally {
    voters: rankings.size,
    place_totals: List.filled_by(
      version_count,
      version => rankings.sum(ranking => place(ranking, version)),
    ),
    gap_total: rankings.sum(ranking => twin_gap(ranking, twin)),
  }
}

// A version's place among the versions, where the best is 1.
pub fn place(ranking: [Proof], version: Int) -> Int {
  claim result == 1 + rivals_above(ranking, version)

  spec above = ranked_above(ranking, :version(version))
  spec counted_above = above.filter(it => it is not :duplicate)
  spec counted_rest = ranking[above.size..].filter(it => it is not :duplicate)

  // Split the ranking at this version, and strike the duplicate out of each part.
  prove ranking.filter(it => it is not :duplicate) == counted_above + counted_rest
  prove not counted_above.has(:version(version))
  prove counted_above.size == rivals_above(ranking, version)
  prove if ranking.has(:version(version)) { counted_rest.first() == Proof.version(version) }
  position(ranking.filter(it => it is not :duplicate), :version(version)) + 1
}

// How many proofs were ranked between the twins.
pub fn twin_gap(ranking: [Proof], twin: Int) -> Int {
  claim result == proofs_between_twins(ranking, twin)
  claim 0 <= result <= ranking.size - 2

  (position(ranking, :version(twin)) - position(ranking, :duplicate)).abs() - 1
}

fn position(ranking: [Proof], wanted: Proof) -> Size {
  ranking.find(wanted) else panic("a ranking has every proof")
}

// The claims say what's counted in these terms, which share no helper with the code.
spec fn ranked_above(ranking: [Proof], wanted: Proof) -> [Proof] {
  ranking[..(ranking.find(wanted) else ranking.size)]
}

pub spec fn rivals_above(ranking: [Proof], version: Int) -> Int {
  ranked_above(ranking, :version(version)).count(it => it is :version(_))
}

pub spec fn proofs_between_twins(ranking: [Proof], twin: Int) -> Int {
  between(ranking, :version(twin), :duplicate).size
    + between(ranking, :duplicate, :version(twin)).size
}

// It's empty unless `upper` is the higher of the two.
spec fn between(ranking: [Proof], upper: Proof, lower: Proof) -> [Proof] {
  above = ranked_above(ranking, lower)
  at = above.find(upper) else return []
  above[at + 1..]
}

// If several tie for first, this is the earliest of them.
pub spec fn Tally.is_first(self, version: Int) -> Bool {
  0 <= version < @place_totals.size and every other, total in @place_totals {
    @place_totals[version] < total or (@place_totals[version] == total and version <= other)
  }
}

// Take any ranking of the versions alone, and put the duplicate anywhere in it. Every version is
// counted in the place that it had before.
pub proof fn duplicate_gives_no_advantage(
  ranking: [Proof],
  above: [Proof],
  below: [Proof],
  version: Int,
) {
  require (above + below).all(it => it is not :duplicate)
  require ranking == above + [Proof.duplicate] + below
  claim if (above + below).find(:version(version)) is some(at) { place(ranking, version) == at + 1 }
}

// Whichever twin is ranked higher, the gap is the number of proofs that were put between them. It's
// also how far their version would move if the other were counted, so it's in the units of a lead.
pub proof fn gap_is_how_far_the_twins_disagree(
  ranking: [Proof],
  swapped: [Proof],
  above: [Proof],
  middle: [Proof],
  below: [Proof],
  twin: Int,
) {
  require (above + middle + below).all(it => it != :version(twin) and it != :duplicate)
  require ranking == above + [Proof.version(twin)] + middle + [Proof.duplicate] + below
  require swapped == above + [Proof.duplicate] + middle + [Proof.version(twin)] + below
  claim twin_gap(ranking, twin) == middle.size and twin_gap(swapped, twin) == middle.size
  claim place(swapped, twin) - place(ranking, twin) == middle.size
}
