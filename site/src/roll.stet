// The names on a roll. They're numbered, so that one which can't be seen still shows.
import ../../src/rolls { Listing }
import ./wording { isolated }

pub view RollList(roll: List<Listing>) {
  <ol>
    for i, voter in roll key i {
      <li>
        {isolated(voter.name)}
        if voter.was_invited { " " <em class="muted">"(invited)"</em> }
      </li>
    }
  </ol>
}
