import ../share/plan { first_plan }
import ./opening { plan_with }

fn sealed(seed: Str) -> Seal { Seal { versions: first_plan().versions, twin: 1, seed } }

// These orders were worked out with Python's hmac.
test "a shuffle is the same in every release" {
  expect sealed("seed").shuffle("ann") == [:version(2), :duplicate, :version(1), :version(0)]
  expect sealed("seed").shuffle("bo") == [:version(0), :version(2), :duplicate, :version(1)]
}

// So were these, for a seed and an id like a real server's. The star is the duplicate.
fn real_order(version_count: Size) -> Text {
  seed = "[REDACTED]"
  real = Seal { versions: plan_with(version_count).versions, twin: 0, seed }
  real.shuffle("m06648c7049aab88fb4822de65253028d")
    .map(it => if it is :version(version) { "{version}" } else { "*" })
    .join("")
}

test real_order {
  2 => "*10"
  3 => "2*10"
  4 => "32*10"
  5 => "32*410"
  6 => "532*410"
}

test "the same figure numbers mean different proofs to different members" {
  expect sealed("seed").unshuffle("ann", [2, 3, 4, 1])
    == [:duplicate, :version(1), :version(0), :version(2)]
  expect sealed("seed").unshuffle("bo", [2, 3, 4, 1])
    == [:version(2), :duplicate, :version(1), :version(0)]
}

test "all 24 orders are about as likely, from one member or ballot to the next" {
  is_by_member = each(true, false)
  var times = Map<List<Proof>, Int>()
  for i in 0..2400 {
    order = if is_by_member { sealed("seed").shuffle("{i}") } else { sealed("{i}").shuffle("ann") }
    times.get_or_insert(order, 0) += 1
  }

  expect times.size == 24 and times.all((_, count) => 65 <= count <= 135)
}

test "in the largest ballot, each proof is about as likely to be any figure" {
  largest = Seal { versions: plan_with(6).versions, twin: 5, seed: "seed" }
  var times = Map<(Int, Proof), Int>()
  for member in 0..2100 {
    for i, shown in largest.shuffle("{member}") { times.get_or_insert((i, shown), 0) += 1 }
  }

  expect times.size == 49 and times.all((_, count) => 240 <= count <= 360)
}

expect sealed("seed").version_in(:duplicate).label == "House"
expect sealed("seed").version_in(:version(2)).label == "Generous"
