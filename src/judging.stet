// How a count is called. Each rival of first place gets a mark, and the verdict follows from those.
import ./counting { Proof, Tally, place, rivals_above }

// What the standings say of first place's lead over a version.
pub type Mark = unmarked | too_close | could_be_luck

pub type Verdict = clear | too_close | tied | could_be_luck

// What a count was called. It has a mark for each version, in the lead's order. `needed` is how
// many voters had to prefer first place to each rival, if it had to beat guessing. How many did is
// never saved.
pub data Ruling { verdict: Verdict, marks: List<Mark>, needed: Int? = none }

// `totals` is the tally of these rankings.
pub fn rule(totals: Tally, rankings: [List<Proof>], must_beat_guessing: Bool) -> Ruling {
  require totals.place_totals.size >= 2
  claim result.follows_gap(totals)
  claim if must_beat_guessing {
    result.follows_guessing(totals, rankings)
  } else {
    result.ignores_guessing()
  }

  // Nobody is told that they could see a winner while any rival is closer to it than the twins
  // were.
  claim if result.verdict is :clear {
    every first, best in totals.place_totals {
      every rival, total in totals.place_totals {
        if totals.is_first(first) and rival != first { total - best >= max(totals.gap_total, 1) }
      }
    }
  }

  // Nor are they told to act on a version that only a voter or three put ahead.
  claim if result.verdict is :clear and must_beat_guessing and rankings.size >= 4 {
    every first in 0..totals.place_totals.size {
      every rival in 0..totals.place_totals.size {
        if totals.is_first(first) and rival != first {
          preferring(rankings, first, rival) >= preferring(rankings, rival, first) + 4
        }
      }
    }
  }

  first = first_place(totals)
  best = totals.place_totals[first]
  marks = List.filled_by(totals.place_totals.size, version => {
    if version == first {
      Mark.unmarked
    } else if is_too_close(totals.place_totals[version] - best, totals.gap_total) {
      Mark.too_close
    } else if must_beat_guessing
        and not beats_guessing(margin(rankings, first, version), rankings.size) {
      Mark.could_be_luck
    } else {
      Mark.unmarked
    }
  })

  verdict: Verdict = if totals.place_totals[first + 1..].has(best) {
    :tied
  } else if marks.has(:too_close) {
    :too_close
  } else if marks.has(:could_be_luck) {
    :could_be_luck
  } else {
    :clear
  }

  Ruling {
    verdict,
    marks,
    needed: if must_beat_guessing { voters_needed(rankings.size) } else { none },
  }
}

// If several tie for first, this is the earliest of them.
fn first_place(totals: Tally) -> Size {
  require totals.place_totals.size >= 1
  claim totals.is_first(result)

  var first: Size = 0
  for version, total in totals.place_totals {
    if total < totals.place_totals[first] { first = version }
  }

  first
}

fn is_too_close(lead_total: Int, gap_total: Int) -> Bool {
  lead_total == 0 or lead_total < gap_total
}

// Whether a margin is more than it might have been if everyone had ranked at random.
fn beats_guessing(margin: Int, voters: Int) -> Bool { margin > 0 and margin * margin >= 3 * voters }

fn margin(rankings: [List<Proof>], version: Int, rival: Int) -> Int {
  claim result == preferring(rankings, version, rival) - preferring(rankings, rival, version)

  rankings.count(it => place(it, version) < place(it, rival))
    - rankings.count(it => place(it, rival) < place(it, version))
}

// The fewest who have to prefer first place to a rival, when all the rest prefer the rival.
fn voters_needed(voters: Size) -> Int {
  claim every agreeing: Int {
    (agreeing >= result) == is_enough(agreeing - (voters - agreeing), voters)
  }

  var needed = 0
  while not beats_guessing(needed - (voters - needed), voters) { needed += 1 }
  needed
}

// ## The claims' terms
// These say the rules again, apart from the code, so that one slip can't change both.

pub spec fn Ruling.follows_gap(self, totals: Tally) -> Bool {
  @marks.size == totals.place_totals.size and every first, best in totals.place_totals {
    if totals.is_first(first) {
      (@verdict is :tied)
          == (any rival, total in totals.place_totals { rival != first and total == best })
        and (@verdict is :tied | :too_close) == @marks.has(:too_close)
        and every rival, total in totals.place_totals {
          (@marks[rival] is :too_close)
            == (rival != first and total - best < max(totals.gap_total, 1))
        }
    }
  }
}

pub spec fn Ruling.ignores_guessing(self) -> Bool {
  @verdict is not :could_be_luck and not @marks.has(:could_be_luck) and @needed is none
}

pub spec fn Ruling.follows_guessing(self, totals: Tally, rankings: [List<Proof>]) -> Bool {
  (@verdict is :could_be_luck) == (@marks.has(:could_be_luck) and not @marks.has(:too_close))
    and @needed == voters_needed(rankings.size)
    and every first in 0..totals.place_totals.size {
      if totals.is_first(first) {
        every rival, mark in @marks {
          (mark is :could_be_luck)
            == (rival != first and mark is not :too_close and not beats(rankings, first, rival))
        }
      }
    }
}

pub spec fn beats(rankings: [List<Proof>], version: Int, rival: Int) -> Bool {
  is_enough(
    preferring(rankings, version, rival) - preferring(rankings, rival, version),
    rankings.size,
  )
}

spec fn preferring(rankings: [List<Proof>], version: Int, rival: Int) -> Int {
  rankings.count(it => rivals_above(it, version) < rivals_above(it, rival))
}

spec fn is_enough(margin: Int, voters: Int) -> Bool { margin > 0 and margin * margin >= 3 * voters }
