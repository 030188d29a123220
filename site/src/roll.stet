// The names on a roll. They're numbered, so that one which can't be seen still shows.
import ../../src/rolls { Listing }

pub view RollList(roll: List<Listing>) {
  <ol>
    for i, voter in roll key i {
      <li>
        <bdi>{voter.name}</bdi>
        if voter.was_invited { " " <em class="muted">"(invited)"</em> }
      </li>
    }
  </ol>
}
