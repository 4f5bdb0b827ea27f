// Where the brood is on a long walk, and the feathers that it has left.
import icons { Icon }

import ./game
import ./rules/walk { most_feathers }
import ./words { road_name }

pub view Progress() {
  walk = game.outing.walk else return
  road = game.outing.road() else return

  <div class="progress">
    <strong>{road_name(road)}</strong>
    <span class="feathers" role="img" aria-label={walk.feathers.with_noun("feather")}>
      for place in 0..most_feathers {
        <span class.kept={place < walk.feathers}><Icon name={icons.feather}/></span>
      }
    </span>
  </div>
}
