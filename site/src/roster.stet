// A card for each porter, with what they're doing, what they hold and what they're like.
import ./furniture { GearToken, Portrait }
import ./porters { Porter }
import ./records { Records, record_of }
import ./scene { Scene }
import ./temperament { temperament }
import ./wording { status, traits }

pub view Roster(scene: Scene, records: Records, player: Porter?) {
  <ul class="roster" aria-label="The porters">
    for porter in Porter.all {
      walker = scene.walker(porter)
      <li
        data-porter={porter.name}
        class.player={porter == player}
        class.untold={walker.stage == :untold}
        style.--porter={porter.color}
      >
        <Portrait load={porter.load} dents={walker.dents}/>
        <div class="name">
          <strong>{porter.title}</strong>
          for gear in scene.kit.held_by(:porter(porter)) {
            <svg
              data-gear={gear.name}
              viewBox="-12 -12 24 24"
              width="22"
              role="img"
              aria-label={gear.name}
            >
              <GearToken gear={gear}/>
            </svg>
          }
        </div>
        <div class="traits">
          for word in traits(temperament(record_of(records, porter))) {
            <span class="trait {word}">{word}</span>
          }
        </div>
        <p class="doing">{status(walker)}</p>
      </li>
    }
  </ul>
}
