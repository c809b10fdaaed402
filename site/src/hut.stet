// The last screen, inside the hut.
import ./game
import ./guest_book { GuestBook }

pub view Hut() {
  <div class="hut">
    <div class="table">
      <GuestBook day={game.day}/>
    </div>
  </div>
}
