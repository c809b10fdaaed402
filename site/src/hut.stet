// The last screen, inside the hut.
import ./erasing { StartOver }
import ./game
import ./guest_book { GuestBook }
import ./parlor { Parlor }
import ./porters { porter_count }
import ./replay { Replay }
import ./tally { tally }
import ./voices { verdict }
import ./warden_panel { WardenPanel }

pub view Hut() {
  live today = tally(game.day.scene)

  <div class="hut">
    <Parlor scene={game.day.scene}/>
    <div class="below">
      <header>
        <h1>"{@today.delivered} of {porter_count} delivered, {@today.perfect} without a dent"</h1>
        <p class="prose verdict">{verdict(@today.delivered, @today.perfect)}</p>
      </header>
      if @today.perfect < porter_count { <WardenPanel story={game.current} key={game.current}/> }
      <GuestBook
        day={game.day}
        on.relive={game.relive(value)}
        on.go_back={game.go_back(value.0, value.1)}
      />
      <Replay day={game.day}/>
      <StartOver/>
    </div>
  </div>
}
