import ../share/plan { first_plan }
import ./helpers/samples { plan_with }

fn sealed(seed: Str) -> Seal { Seal { versions: first_plan().versions, twin: 1, seed } }

// These orders were worked out with Python's hmac.
test "a shuffle is the same in every release" {
  expect sealed("seed").shuffle(:both, "ann") == [:version(2), :duplicate, :version(1), :version(0)]
  expect sealed("seed").shuffle(:both, "bo") == [:version(0), :version(2), :duplicate, :version(1)]
}

// So were these, for a seed and an id like a real server's. The star is the duplicate.
fn real_order(version_count: Size, sheet: Sheet) -> Text {
  seed = "[REDACTED]"
  real = Seal { versions: plan_with(version_count).versions, twin: 0, seed }
  real.shuffle(sheet, "m06648c7049aab88fb4822de65253028d")
    .map(it => if it is :version(version) { "{version}" } else { "*" })
    .join("")
}

test real_order {
  2, :both    => "*10"
  3, :both    => "2*10"
  4, :both    => "32*10"
  5, :both    => "32*410"
  6, :both    => "532*410"
  3, :text    => "*021"
  6, :text    => "3*02514"
  3, :display => "01*2"
  6, :display => "03415*2"
}

test "the same figure numbers mean different proofs to different members" {
  expect sealed("seed").unshuffle(:both, "ann", [2, 3, 4, 1])
    == [:duplicate, :version(1), :version(0), :version(2)]
  expect sealed("seed").unshuffle(:both, "bo", [2, 3, 4, 1])
    == [:version(2), :duplicate, :version(1), :version(0)]
}

test "all 24 orders are about as likely, from one member or ballot to the next" {
  (is_by_member, sheet) = (each(true, false), each(Sheet.both, Sheet.text, Sheet.display))
  var times = Map<List<Proof>, Int>()
  for i in 0..2400 {
    order = if is_by_member {
      sealed("seed").shuffle(sheet, "{i}")
    } else {
      sealed("{i}").shuffle(sheet, "ann")
    }

    times.get_or_insert(order, 0) += 1
  }

  expect times.size == 24 and times.all((_, count) => 65 <= count <= 135)
}

test "in the largest ballot, each proof is about as likely to be any figure" {
  largest = Seal { versions: plan_with(6).versions, twin: 5, seed: "seed" }
  var times = Map<(Int, Proof), Int>()
  for member in 0..2100 {
    for i, shown in largest.shuffle(:both, "{member}") { times.get_or_insert((i, shown), 0) += 1 }
  }

  expect times.size == 49 and times.all((_, count) => 240 <= count <= 360)
}

// The twin is two of the four figures, so chance gives (2 * 2 + 1 + 1) / 16. That's 7,500 of these,
// and the limits are about four standard deviations from it.
test "T1 and D1 show the same version about 3 times in 8, as does any other pair" {
  seal = sealed("seed")
  var times = List.filled(16, 0)
  for member in 0..20_000 {
    (text, display) = (seal.shuffle(:text, "{member}"), seal.shuffle(:display, "{member}"))
    for pair, edit count in times {
      if seal.version_in(text[pair / 4]) == seal.version_in(display[pair % 4]) { count += 1 }
    }
  }

  expect times.all(count => 7230 <= count <= 7770)
}

test "whatever a member's Text sheet is, each order of Display is about as likely" {
  smallest = Seal { versions: plan_with(2).versions, twin: 0, seed: "seed" }
  var times = Map<(List<Proof>, List<Proof>), Int>()
  for member in 0..3600 {
    orders = (smallest.shuffle(:text, "{member}"), smallest.shuffle(:display, "{member}"))
    times.get_or_insert(orders, 0) += 1
  }

  expect times.size == 36 and times.all((_, count) => 65 <= count <= 135)
}

expect sealed("seed").version_in(:duplicate).label == "House"
expect sealed("seed").version_in(:version(2)).label == "Generous"
