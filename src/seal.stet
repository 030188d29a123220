// What's kept from everyone while a ballot is open, and the shuffle that each member gets from it.
import sha256
import server/private_rows { Private, Reader }
import ../share/design { Version }
import ../share/plan { Sheet, Versions }
import ./counting { Proof }

// `twin` is the version that appears twice, and `seed` is the secret behind every shuffle.
pub data Seal { versions: Versions, twin: Size, seed: Text }
  where twin < versions.size and all_differ(versions)

fn all_differ(versions: [Version]) -> Bool {
  versions.all(version => versions.count(it => it.settings == version.settings) == 1)
}

// What the figures on a member's sheet show, starting with the first. Rankings are saved as figure
// numbers, so a change to this order would change what they mean.
pub fn Seal.shuffle(self, sheet: Sheet, member_id: Str) -> List<Proof> {
  claim result.size == @versions.size + 1
  claim result.count_of(:duplicate) == 1
  claim every version in 0..@versions.size { result.count_of(:version(version)) == 1 }

  shuffled(@versions.size, @seed, sheet, member_id)
}

// This isn't given the versions or the twin, so the order can't depend on them.
fn shuffled(version_count: Size, seed: Str, sheet: Sheet, member_id: Str) -> List<Proof> {
  var proofs: List<Proof> = [:duplicate]
  for version in 0..version_count { proofs.push(:version(version)) }
  proofs.sort_by(it => lot(seed, sheet, member_id, it))
  proofs
}

// The proofs that a member meant by these figure numbers.
pub fn Seal.unshuffle(self, sheet: Sheet, member_id: Str, figures: [Int]) -> List<Proof> {
  claim result.size == figures.size
  claim every at, figure in figures { @shuffle(sheet, member_id).get(figure - 1) == result[at] }

  // A ranking that places every figure leaves no proof out of the count.
  claim if every figure in 1..=@versions.size + 1 { figures.has(figure) } {
    result.has(:duplicate) and every version in 0..@versions.size { result.has(:version(version)) }
  }

  shown = @shuffle(sheet, member_id)
  meant = figures.map(figure => shown[figure - 1])
  prove every i, it in shown { meant.has(it) or not figures.has(i + 1) }
  meant
}

// Any query could call a function that made a Reader, so this is given the means to.
pub fn Seal.unshuffle_all(
  self,
  sheet: Sheet,
  rankings: [Private<List<Int>>],
  read_as: fn(Str) -> Reader,
) -> List<List<Proof>> {
  // Closing and the store's check of it both use this, so it has a claim of its own.
  claim identical(result, @as_meant(sheet, rankings))

  rankings.map(
    it => @unshuffle(sheet, it.owner, it.read(read_as(it.owner)) else panic("that's its owner"))
  )
}

spec fn Seal.as_meant(self, sheet: Sheet, rankings: [Private<List<Int>>]) -> [List<Proof>] {
  rankings.map(it => @unshuffle(sheet, it.owner, it.read(private_rows.read_as(it.owner)) else []))
}

// A member's proofs are put in order by drawing lots, which nobody can predict without the seed.
// Each sheet has lots of its own, so one's order says nothing about another's.
fn lot(seed: Str, sheet: Sheet, member_id: Str, drawn_for: Proof) -> List<u8> {
  name: Text = match drawn_for {
    :version(version) => "{version}"
    :duplicate => "duplicate"
  }

  ticket: Text = match sheet {
    :both => "{member_id} {name}"
    :text => "{member_id} {name} text"
    :display => "{member_id} {name} display"
  }

  concat([sha256.hmac_bytes(seed, ticket)])
}

pub fn Seal.version_in(self, shown: Proof) -> read Version {
  claim if shown is :version(version) { @versions.get(version) == result }
  claim if shown is :duplicate { result == @versions[@twin] }

  match shown {
    :version(version) => @versions[version]
    :duplicate => @versions[@twin]
  }
}
