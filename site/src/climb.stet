// The panel in which the player lives a climb.
import icons { Icon }
import ./choices { Choice }
import ./erasing { KeepOldClimb, StartOver }
import ./evening { Evening, Hindsight }
import ./game
import ./hints { hint }
import ./news { reports, surprises }
import ./notebook { Notebook }
import ./porters { Porter, porter_count }
import ./temperament { conduct }
import ./turns { Prompt }
import ./voices { introduction }
import ./wording { cost, label, situation, status, traits }

pub view Climb(player: Porter) {
  <div class="climb" style.--porter={player.color}>
    <header>
      <p class="eyebrow">
        if game.current.is_reliving() {
          "Living it again"
        } else {
          "Climb {Int(player) + 1} of {porter_count}"
        }
      </p>
      <Controls/>
      <h2>"{player.title} and the {player.load.name}"</h2>
    </header>
    <section class="turn" tabindex="-1" aria-live="polite" autofocus={not game.is_playing}>
      if game.is_playing {
        <Meanwhile player={player}/>
      } else if game.day.prompt is some(prompt) {
        <Question prompt={prompt}/>
      } else {
        <Evening player={player}/>
      }
    </section>
    if game.day.prompt is not none { <Hindsight player={player}/> }
    if game.current.is_reliving() { <KeepOldClimb/> }
    <Notebook reports={reports(game.shown_log, game.current.records, player)}/>
    <StartOver/>
  </div>
}

view Controls() {
  <button
    class="ghost small"
    data-tip="Take back your last choice"
    data-tip-keys="U"
    disabled={not game.current.can_undo()}
    on.click={game.undo()}
  >
    <Icon name={icons.undo_2}/>"Undo"
  </button>
  <button
    class="ghost small"
    data-tip="Skip to the next choice"
    data-tip-keys="S"
    disabled={not game.is_playing}
    on.click={game.skip_ahead()}
  >
    <Icon name={icons.fast_forward}/>"Skip"
  </button>
}

view Meanwhile(player: Porter) {
  <p class="prose introduction">
    if game.is_rewinding {
      "The same morning begins again…"
    } else {
      "You are {status(game.shown_scene.walker(player))}…"
    }
  </p>
}

view Question(prompt: Prompt) {
  if not game.current.can_undo() {
    <p class="prose introduction">{introduction(prompt.porter)}</p>
  }
  for index, surprise in surprises(game.day.log, prompt.porter) key index {
    <p class="prose surprise">"“{surprise}”"</p>
  }
  <h3 class="eyebrow">"{prompt.place.title} · {prompt.place.meters.with_commas()} m"</h3>
  <p class="prose situation">{situation(prompt, game.day.scene)}</p>
  <div class="options">
    for index, choice in prompt.options key index {
      <Option choice={choice} prompt={prompt} number={index + 1}/>
    }
    if game.current.is_reliving() { <CarryOn porter={prompt.porter}/> }
  </div>
}

view CarryOn(porter: Porter) {
  <button
    class="carry-on"
    aria-label="Carry on as before"
    aria-describedby="carry-on-hint"
    on.click={game.carry_on()}
  >
    <kbd>"C"</kbd>
    <strong>"Carry on as before"</strong>
    <span class="small-print" id="carry-on-hint">
      "{porter.title} finishes the climb, keeping to the old one where that's possible."
    </span>
  </button>
}

view Option(choice: Choice, prompt: Prompt, number: Int) {
  live name = label(choice, prompt.place)

  <button
    class="option"
    aria-label={@name}
    aria-describedby="cost-{number} hint-{number}"
    on.click={game.choose(choice)}
  >
    <kbd>"{number}"</kbd>
    <strong>{@name}</strong>
    <span class="cost" id="cost-{number}">{cost(choice, prompt, game.day.scene)}</span>
    <span class="small-print" id="hint-{number}">
      for word in traits(conduct(choice)) { <span class="trait {word}">{word}</span> }
      <span class="hint">{hint(choice, prompt, game.day.scene, game.day.records)}</span>
    </span>
  </button>
}
