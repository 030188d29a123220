// Whether first place did better than it might have if everyone had ranked at random.
import ./counting { Proof, Ruling, Tally, place, rivals_above }

// `totals` is the tally of these rankings. What's too close to see stays so.
pub fn rule(totals: Tally, rankings: [List<Proof>]) -> Ruling {
  require totals.place_totals.size >= 2
  claim result.follows_gap(totals)
  claim follows_guessing(result, totals, rankings)

  // Nobody is told to act on a version that's as close to a rival as the twins were, or that only
  // a voter or three put ahead.
  claim if result.verdict is :clear and rankings.size >= 4 {
    every first, best in totals.place_totals {
      every rival, total in totals.place_totals {
        if totals.is_first(first) and rival != first {
          total - best >= max(totals.gap_total, 1)
            and preferring(rankings, first, rival) >= preferring(rankings, rival, first) + 4
        }
      }
    }
  }

  var ruling = totals.rule_by_gap()
  first = totals.decide().winner
  for rival, edit mark in ruling.marks {
    if rival == first or mark is :too_close { continue }
    if not beats_guessing(margin(rankings, first, rival), rankings.size) { mark = :could_be_luck }
  }

  if ruling.verdict is :clear and ruling.marks.has(:could_be_luck) {
    ruling.verdict = :could_be_luck
  }

  ruling.needed = voters_needed(rankings.size)
  ruling
}

fn margin(rankings: [List<Proof>], version: Int, rival: Int) -> Int {
  claim result == preferring(rankings, version, rival) - preferring(rankings, rival, version)

  rankings.count(it => place(it, version) < place(it, rival))
    - rankings.count(it => place(it, rival) < place(it, version))
}

pub fn beats_guessing(margin: Int, voters: Int) -> Bool {
  margin > 0 and margin * margin >= 3 * voters
}

// The fewest who have to prefer first place to a rival, when all the rest prefer the rival.
fn voters_needed(voters: Size) -> Int {
  claim every agreeing: Int {
    (agreeing >= result) == is_enough(agreeing - (voters - agreeing), voters)
  }

  var needed = 0
  while not beats_guessing(needed - (voters - needed), voters) { needed += 1 }
  needed
}

// The claims say what beats guessing in these terms, which share no helper with the code.
pub spec fn preferring(rankings: [List<Proof>], version: Int, rival: Int) -> Int {
  rankings.count(it => rivals_above(it, version) < rivals_above(it, rival))
}

pub spec fn is_enough(margin: Int, voters: Int) -> Bool {
  margin > 0 and margin * margin >= 3 * voters
}

pub spec fn beats(rankings: [List<Proof>], version: Int, rival: Int) -> Bool {
  is_enough(
    preferring(rankings, version, rival) - preferring(rankings, rival, version),
    rankings.size,
  )
}

pub spec fn follows_guessing(ruling: Ruling, totals: Tally, rankings: [List<Proof>]) -> Bool {
  (ruling.verdict is :could_be_luck)
      == (ruling.marks.has(:could_be_luck) and not ruling.marks.has(:too_close))
    and ruling.needed == voters_needed(rankings.size)
    and every first in 0..totals.place_totals.size {
      if totals.is_first(first) {
        every rival, mark in ruling.marks {
          (mark is :could_be_luck)
            == (rival != first and mark is not :too_close and not beats(rankings, first, rival))
        }
      }
    }
}
