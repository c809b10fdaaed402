// The five accounts, side by side.
import icons { Icon }
import widgets/dialog
import ./clock { time_text }
import ./day { Day }
import ./furniture { Portrait }
import ./log { Entry, choices_made }
import ./map { MountainMap }
import ./mountain { Place }
import ./narration { Line, at, passages, sentence }
import ./porters { Porter }
import ./slow_clock { wardens_note }
import ./voices { closing, opening, outcome }

// A meeting is known by its position in the log, which both of its accounts share.
var pointed_at: Int? = none

pub view GuestBook(day: Day, on.relive: Porter, on.go_back: (Porter, Place)) {
  var opened: Int? = none

  <section class="book" aria-label="The guest book">
    <header>
      <h2>"The guest book"</h2>
      <p>
        "They disagree about much, but never about when and where they met. Choose a "
        <span class="meeting">"meeting"</span>
        " to see it. What they "
        <em class="improvised">"improvised"</em>
        " is in italics."
      </p>
    </header>
    <div class="accounts">
      for porter in Porter.all {
        <Account
          day={day}
          teller={porter}
          on.open={@opened = value}
          on.relive={on.relive(porter)}
          on.go_back={on.go_back((porter, value))}
        />
      }
    </div>
    if @opened is some(index) and day.log.get(index) is some(entry) {
      <Snapshot entry={entry} on.close={@opened = none}/>
    }
  </section>
}

view Account(day: Day, teller: Porter, on.open: Int, on.relive, on.go_back: Place) {
  live walker = day.scene.walker(teller)
  live made = choices_made(day.log, teller)

  <article class="account" data-porter={teller.name} style.--porter={teller.color}>
    <h3><Portrait load={teller.load} dents={@walker.dents}/>{teller.title}</h3>
    <button class="relive aside-button" on.click={on.relive()}>
      "Live {teller.title}'s climb again"
    </button>
    <p class="remark">{opening(teller)}</p>
    for passage in passages(day.log, day.records, teller) {
      <h4 class="eyebrow">"{time_text(passage.arrived_at)} · {passage.place.title}"</h4>
      <p>
        for line in passage.lines { <Sentence line={line} on.open={on.open(line.index)}/> }
      </p>
      if @made.any(decision => decision.place == passage.place) {
        <button
          class="go-back ghost small"
          aria-label="Go back to here: {teller.title} {at(passage.place)}"
          on.click={on.go_back(passage.place)}
        >
          <Icon name={icons.rotate_ccw}/>"Go back to here"
        </button>
      }
    }
    <p class="remark closing">{closing(teller, outcome(@walker))}</p>
    if wardens_note(day.scene, teller) is some(note) {
      <p class="remark pencil">"{note} "<span class="signature">"The warden"</span></p>
    }
  </article>
}

view Sentence(line: Line, on.open) {
  if line.met is some(other) {
    <button
      class="plain meeting"
      class.pointed-at={@pointed_at == line.index}
      data-with={other.name}
      on.pointerenter={@pointed_at = line.index}
      on.focus={@pointed_at = line.index}
      on.pointerleave={@pointed_at = none}
      on.blur={@pointed_at = none}
      on.click={on.open()}
    >
      {line.text}
    </button>
  } else if line.is_improvised {
    <em class="improvised">"{line.text} "</em>
  } else {
    "{line.text} "
  }
}

view Snapshot(entry: Entry, on.close) {
  :met(host) = entry.deed else return

  <dialog.Dialog aria-label="A meeting" on.close={on.close()}>
    <div class="snapshot">
      <MountainMap
        scene={entry.scene}
        time={F64(entry.scene.now)}
        player={none}
        close_up={entry.place()}
      />
      for teller in [entry.porter, host] {
        <p class="prose">
          <strong style.color={teller.color}>"{teller.title}: "</strong>
          "“{sentence(entry, teller) else never}”"
        </p>
      }
      <button on.click={on.close()}>"Close"</button>
    </div>
  </dialog.Dialog>
}
