// The panel in the hut where the player asks the warden, and reads his answer.
import ./game
import ./story { Story }
import ./warden_advice { Advice, advise }
import ./warden_wording { differences, instruction, no_way, preamble, promise }

type Stage = unasked | thinking | answered(Advice?)

// The answer is about one story, so this view has to start over when that changes.
pub view WardenPanel(story: Story) {
  var stage = Stage.unasked

  task think {
    run while @stage == :thinking

    // The search holds up the page, so first let it show that he's thinking.
    await sleep(50ms)
    @stage = :answered(advise(story))
  }

  if @stage == :unasked {
    <button class="primary onward ask" on.click={@stage = :thinking}>"Ask the warden"</button>
  } else {
    <section
      class="warden"
      aria-label="The warden's advice"
      aria-live="polite"
      tabindex="-1"
      autofocus
    >
      <h2 class="eyebrow">"The warden"</h2>
      match @stage {
        :answered(some(advice)) => <Answer advice={advice}/>
        :answered(none) => <p class="prose">{no_way}</p>
        else => <p class="prose">"Hm. Let me think…"</p>
      }
    </section>
  }
}

view Answer(advice: Advice) {
  <p class="prose">{preamble(advice)}</p>
  <ol class="changes prose" style.--porter={advice.porter.color}>
    for change in advice.changes { <li>{instruction(change)}</li> }
  </ol>
  <p class="prose promise">{promise(advice)}</p>
  for difference in differences(advice) { <p class="difference">{difference}</p> }
  <button class="primary onward" on.click={game.follow(advice)}>"Show me"</button>
}
