import random
import ./helpers/samples { VersionCount, ranked }
import ./judging

test "a count that was worked out by hand" {
  rankings = ["B*AC", "*ACB", "CB*A"].map(it => ranked(it))
  expect tally(rankings, 3, 1) == Tally { voters: 3, place_totals: [6, 6, 6], gap_total: 2 }
  expect tally(rankings, 3, 2) == Tally { voters: 3, place_totals: [6, 6, 6], gap_total: 3 }
}

test twin_gap {
  ranked("A*BC"), 0    => 0
  ranked("BC*A"), 0    => 0
  ranked("BA*C"), 1    => 1
  ranked("*ABCDEF"), 5 => 5
  ranked("FABCDE*"), 5 => 5
}

// A plain Borda count of the three figures would give A 8 and B 9, and elect the minority's choice.
test "a duplicate doesn't push a rival down" {
  rankings = ["BA*", "BA*", "BA*", "A*B", "A*B"].map(it => ranked(it))
  totals = tally(rankings, 2, 0)
  expect totals.place_totals == [8, 7]
  expect judging.rule(totals, rankings, must_beat_guessing: false).verdict is :clear
}

// A version's place is also one more than the number of rivals that beat it.
test "the count agrees with one made of head-to-head contests" (seed: u64, count: VersionCount) {
  var rng = random.new(seed), rankings = List<List<Proof>>(), totals = List.filled(count, 0)
  for _ in 0..7 {
    var ranking = ranked("*ABCDEF"[..count + 1])
    rng.shuffle(edit ranking)
    for at, item in ranking {
      :version(loser) = item else continue
      totals[loser] += 1 + ranking[..at].count(it => it is :version(_))
    }

    rankings.push(ranking)
  }

  for twin in 0..count { expect tally(rankings, count, twin).place_totals == totals }
}

test "the twins' gap is how far their version would move if they were swapped" (seed: u64) {
  var rng = random.new(seed), ranking = ranked("ABCD*")
  rng.shuffle(edit ranking)
  before = place(ranking, 2)
  ranking.swap(position(ranking, :version(2)), position(ranking, :duplicate))
  expect twin_gap(ranking, 2) == (place(ranking, 2) - before).abs()
}
