import random
import ./counting { tally }
import ./helpers/samples { VersionCount, ranked }

// Returns first place and the verdict.
fn by_gap_alone(place_totals: List<Int>, gap_total: Int) -> (Size, Verdict) {
  totals = Tally { voters: 5, place_totals, gap_total }
  (first_place(totals), rule(totals, [], must_beat_guessing: false).verdict)
}

test by_gap_alone {
  [13, 10, 7], 2 => (2, :clear)
  [13, 10, 7], 3 => (2, :clear)
  [13, 10, 7], 4 => (2, :too_close)
  [12, 9, 9], 0  => (1, :tied)
}

test voters_needed {
  4   => 4
  5   => 5
  6   => 6
  7   => 6
  12  => 9
  120 => 70
}

// A is the twin.
fn ruled(papers: [(Size, Str)]) -> Ruling {
  rankings = papers.flat_map(((count, letters)) => List.filled(count, ranked(letters)))
  rule(tally(rankings, rankings[0].size - 1, 0), rankings, must_beat_guessing: true)
}

test "a first place that most voters put below a rival doesn't beat guessing against it" {
  expect ruled([(70, "BA*CDEF"), (30, "A*CDEFB")]).marks[..3]
    == [Mark.unmarked, :could_be_luck, :unmarked]
}

test "a rival that fails only this test is marked, even when another is too close to see" {
  expect ruled([(2, "A*BC"), (2, "BA*C"), (1, "CA*B"), (1, "CBA*")])
    == Ruling { verdict: :tied, marks: [:unmarked, :too_close, :could_be_luck], needed: 6 }
}

// Both have the same totals. Eleven prefer A to B in the first, and ten in the second.
test "a ruling doesn't tell how many preferred first place to a rival" {
  expect ruled([(10, "A*BC"), (1, "BCA*"), (1, "CA*B")])
    == ruled([(9, "A*BC"), (1, "A*CB"), (1, "CBA*"), (1, "BA*C")])
}

type VoterCount = Int where 4 <= it <= 30

// Each voter makes a few slips in the order A*BCDEF, so that every
// verdict comes up.
test "a ruling agrees with one that's worked out from the letters" (
  seed: u64,
  version_count: VersionCount,
  voters: VoterCount,
) {
  var rng = random.new(seed), papers = List<List<u8>>()
  slips = 1 + rng.below(4)
  for _ in 0..voters {
    var paper = concat(["A*BCDEF"[..version_count + 1]])
    for _ in 0..rng.below(slips + 1) { paper.swap(rng.below(paper.size), rng.below(paper.size)) }
    papers.push(paper)
  }

  letters = "ABCDEF"[..version_count].bytes
  struck = papers.map(paper => paper.filter(it => it != '*'))
  totals = letters.map(letter => struck.sum(paper => at(paper, letter) + 1))
  gap = papers.sum(paper => (at(paper, 'A') - at(paper, '*')).abs() - 1)
  best = totals.min() else never
  first = letters[totals.find(best) else never]
  marks = letters.map(rival => {
    lead = totals[at(letters, rival)] - best
    ahead = struck.sum(paper => if at(paper, first) < at(paper, rival) { 1 } else { -1 })
    if rival == first {
      Mark.unmarked
    } else if lead == 0 or lead < gap {
      Mark.too_close
    } else if F64(ahead) < (3.0 * F64(voters)).sqrt() {
      Mark.could_be_luck
    } else {
      Mark.unmarked
    }
  })

  found = ruled(papers.map(paper => (Size(1), paper.utf8() else never)))
  expect found.marks == marks
  expect (found.verdict is :tied | :too_close) == marks.has(:too_close)
  expect (found.verdict is :clear) == marks.all(it => it is :unmarked)
}

fn at(paper: [u8], letter: u8) -> Int { paper.find(letter) else never }

// This tries every way that they could rank the three figures. By the gap alone, 64% have a winner.
test "five people who rank two versions at random seldom get a winner" {
  orders: [Str] = ["A*B", "*AB", "AB*", "*BA", "BA*", "B*A"]
  var winners = 0
  for way in 0..6.pow(5) {
    if ruled([0, 1, 2, 3, 4].map(voter => (Size(1), orders[way / 6.pow(voter) % 6]))).verdict
        is :clear {
      winners += 1
    }
  }

  expect winners * 16 == 6.pow(5)
}
