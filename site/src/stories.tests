// The climbs and stories that several tests use. playing.tests explains how they're written.
import ./playing { played }
import ./story { Story }

// Berta takes the rope and the ferry, catches the goat, and waits in the Gully from 10:50.
pub const kind_berta = "Take the rope, Take the ferry and send it back, Catch the goat, Gully, Try it anyway, Wait for help"

// Anselm dents the clock, and finds her at the Dairy at 9:20. She's after the goat until 9:30.
pub const anselm_at_the_dairy = "Take nothing, Footbridge, Take it at a run, Dairy"

// He passes her there, and finds her in the Gully at 11:20.
pub const after_kind_berta = "{anselm_at_the_dairy}, Greet Berta, Sit for a while, Gully"

// Berta keeps the rope to herself, saws her way up the Gully, and reaches the hut at 16:30.
pub const hasty_berta = "Take the rope, Footbridge, Use the rope, Keep the rope, Dairy, Press on, Gully, Try it anyway, Force it, Chapel, Pocket the lantern, Ridge, Use the rope, Keep the rope, Hut"

// Anselm passes hasty Berta on the Footbridge, and she holds him up there, which costs her ten
// minutes. So she's sawing in the Gully from 10:50, and he finds her at 11:30.
pub const after_hasty_berta =
  "Take nothing, Footbridge, Greet Berta, Take it at a run, Dairy, Press on, Gully"

// Berta leaves the lantern at the Chapel, and is stuck on the Ridge for the night.
pub const benighted_berta = "Take nothing, Take the ferry and send it back, Press on, Larch Wood, Inch along, Chapel, Press on, Ridge, Try it anyway, Wait for help"

// Anselm is far behind her, and reaches the Chapel at 17:20.
pub const late_anselm = "Sit for a while, Footbridge, Inch along, Dairy, Sit for a while, Larch Wood, Try it anyway, Force it, Chapel"

// He goes on from there, and finds her asleep in his way at 19:00.
pub const anselm_by_lantern = "{late_anselm}, Pocket the lantern, Ridge"

// Berta leaves the ferry on the far shore, pockets the butter, and is at the Dairy's fork at 8:40.
pub const greedy_berta = "Take nothing, Take the ferry and leave it, Pocket the butter"

// She goes on from there, and spends the night in the Gully.
pub const greedy_berta_wedged = "{greedy_berta}, Gully, Try it anyway, Wait for help"

// Anselm helped Berta on the Footbridge. Once Ilse has been lived, that chance comes after his say.
pub const with_a_late_gesture: List<Text> = [
  "Take the crampons, Footbridge, Inch along, Dairy, Sit for a while, Larch Wood, Inch along, Chapel, Pocket the lantern, Ridge, Try it anyway, Wait for help",
  "Take the blanket, Footbridge, Help Berta through, Take it at a run, Dairy, Block Berta's way, Pocket the butter, Larch Wood, Try it anyway, Force it, Block Berta's way, Chapel, Sit for a while",
  "Sit for a while, Footbridge",
]

// A day on which all five loads arrive without a dent.
pub const perfect_day: List<Text> = [
  "Take the blanket, Take the ferry and send it back, Press on, Larch Wood, Use the blanket, Leave the blanket, Chapel, Hang the bell, Ridge, Try it anyway, Wait for help",
  "Take the rope, Footbridge, Inch along, Dairy, Pocket the butter, Gully, Go straight through, Chapel, Hang the bell, Greet Berta, Ridge, Use the rope, Leave the rope, Help Berta through, Hut",
  "Take the blanket, Take the ferry and send it back, Sit for a while, Larch Wood, Go straight through, Chapel, Press on, Ridge, Help Anselm through, Hut",
  "Take nothing, Take the ferry and send it back, Greet Berta, Greet Anselm, Press on, Gully, Borrow Anselm's crampons, Chapel, Sit for a while, Lend Anselm the crampons, Glacier, Inch along, Hut",
  "Take the blanket, Take the ferry and send it back, Pocket the butter, Gully, Use the butter, Leave the butter, Chapel, Pocket the lantern, Glacier, Try it anyway, Wait for help, Help Matteo through, Hut",
]

// 4 are delivered, 3 without a dent. Berta camps on the Glacier, and the mirror has a dent.
pub fn four_delivered() -> Story {
  played([
    "Take nothing, Take the ferry and send it back, Catch the goat, Larch Wood, Inch along, Chapel, Press on, Glacier",
    "Take the crampons, Footbridge, Inch along, Dairy, Press on, Gully, Go straight through, Chapel, Hang the bell, Glacier, Use the crampons, Leave the crampons, Hut",
    "Take the crampons, Take the ferry and send it back, Press on, Larch Wood, Go straight through, Chapel, Greet Anselm, Press on, Ridge, Inch along, Hut",
    "Take the blanket, Take the ferry and send it back, Catch the goat, Greet Berta, Larch Wood, Use the blanket, Leave the blanket, Help Berta through, Chapel, Greet Berta, Press on, Ridge",
    "Take the crampons, Footbridge, Go straight through, Dairy, Catch the goat, Larch Wood, Inch along, Chapel, Greet Matteo, Press on, Ridge, Greet Ilse, Greet Matteo, Inch along, Hut",
  ])
}

// Only Ilse's stove is delivered, and nothing has a dent.
pub fn only_the_stove() -> Story {
  played([
    "Take nothing, Footbridge, Inch along, Dairy, Catch the goat, Larch Wood, Inch along, Chapel, Press on, Glacier",
    "Take the blanket, Take the ferry and send it back, Catch the goat, Greet Berta, Larch Wood, Use the blanket, Leave the blanket, Chapel, Press on, Ridge, Inch along",
    "Take nothing, Take the ferry and send it back, Press on, Gully, Inch along, Chapel, Hang the bell, Ridge, Inch along, Hut",
    "Take nothing, Footbridge, Greet Berta, Go straight through, Dairy, Greet Anselm, Press on, Greet Berta, Gully, Inch along, Chapel, Press on, Glacier, Inch along",
    "Take the rope, Footbridge, Go straight through, Dairy, Catch the goat, Larch Wood, Inch along, Help Anselm through, Chapel, Greet Anselm, Press on, Ridge, Help Anselm through",
  ])
}

// Only Matteo's mirror is delivered, at 20:10. The clock and the stove have a dent each.
pub fn only_the_mirror() -> Story {
  played([
    "Take nothing, Take the ferry and send it back, Pocket the butter, Larch Wood, Inch along, Chapel, Pocket the lantern, Ridge, Try it anyway, Force it, Hut",
    "Take the blanket, Footbridge, Take it at a run, Dairy, Press on, Larch Wood, Block Berta's way, Try it anyway, Wait for help",
    "Take the crampons, Footbridge, Try it anyway, Wait for help",
    "Sit for a while, Take the ferry and leave it, Block Anselm's way, Press on, Larch Wood, Block Berta's way, Inch along, Leave Anselm to it, Chapel, Sit for a while",
    "Sit for a while, Greet Berta, Footbridge, Climb over Ilse, Go straight through, Dairy, Block Berta's way, Press on, Larch Wood, Inch along, Help Berta through, Leave Anselm to it, Greet Matteo, Chapel, Block Berta's way, Hang the bell",
  ])
}

// Only the clock is delivered, at 15:40. Anselm dents it on the Footbridge and on the Glacier.
pub fn only_the_clock() -> Story {
  played([
    "Take the blanket, Take the ferry and send it back, Pocket the butter, Larch Wood, Inch along, Chapel, Press on, Ridge, Try it anyway, Wait for help",
    "Take the crampons, Footbridge, Take it at a run, Dairy, Press on, Gully, Go straight through, Chapel, Pocket the lantern, Glacier, Take it at a run, Hut",
    "Sit for a while, Footbridge, Try it anyway, Wait for help",
    "Greet Anselm, Block Ilse's way, Take nothing, Take the ferry and leave it, Catch the goat, Larch Wood, Take it at a run, Chapel, Press on, Glacier",
    "Take the crampons, Take the ferry and send it back, Sit for a while, Borrow Berta's blanket, Larch Wood, Inch along, Lend Berta the crampons, Chapel, Press on, Greet Berta, Glacier, Try it anyway, Force it",
  ])
}

// 2 are delivered, 1 without a dent. Anselm spends the night in the Larch Wood, where Matteo climbs
// over the clock.
pub fn trodden_clock() -> Story {
  played([
    "Take the blanket, Footbridge, Inch along, Dairy, Catch the goat, Gully, Try it anyway, Wait for help",
    "Take nothing, Take the ferry and leave it, Sit for a while, Larch Wood, Try it anyway, Wait for help",
    "Take the crampons, Take the ferry and send it back, Pocket the butter, Gully, Use the butter, Keep the butter, Chapel, Hang the bell, Ridge, Inch along, Hut",
    "Take the rope, Footbridge, Borrow Berta's blanket, Go straight through, Dairy, Press on, Lend Berta the rope, Larch Wood, Climb over Anselm, Inch along, Chapel, Press on, Ridge",
    "Take the blanket, Take the ferry and send it back, Press on, Larch Wood, Inch along, Chapel, Borrow Ilse's lantern, Press on, Glacier, Try it anyway, Force it, Hut",
  ])
}

// Nobody reaches the hut.
pub fn none_delivered() -> Story {
  played([
    greedy_berta_wedged,
    "Take nothing, Footbridge, Take it at a run, Dairy, Press on, Larch Wood, Try it anyway, Wait for help",
    "Take the rope, Take the ferry and send it back, Sit for a while, Larch Wood, Go straight through, Chapel, Press on, Glacier, Try it anyway, Force it",
    "Take nothing, Footbridge, Block Berta's way, Go straight through, Dairy, Catch the goat, Gully, Edge around Berta, Inch along, Chapel, Press on, Ridge",
    "Take the rope, Footbridge, Go straight through, Dairy, Sit for a while, Greet Ilse, Gully, Try it anyway, Wait for help",
  ])
}

// The clock has five dents, the most that a search found. Four are from the Larch Wood, and Anselm
// reaches the Chapel at 16:50.
pub fn battered_clock() -> Story {
  played([
    "Take nothing, Footbridge, Take it at a run, Dairy, Press on, Larch Wood, Take it at a run, Chapel, Pocket the lantern, Ridge, Try it anyway, Force it, Hut",
    "Take the crampons, Footbridge, Take it at a run, Dairy, Press on, Larch Wood, Try it anyway, Force it, Chapel, Sit for a while, Glacier",
    "Take the rope, Take the ferry and leave it, Sit for a while, Larch Wood, Go straight through, Chapel, Pocket the lantern, Ridge, Take it at a run, Hut",
    "Take nothing, Footbridge, Go straight through, Dairy, Sit for a while, Larch Wood, Climb over Anselm, Take it at a run, Chapel, Hang the bell, Ridge",
    "Sit for a while, Block Berta's way, Greet Anselm, Greet Matteo, Footbridge, Go straight through, Dairy, Sit for a while, Larch Wood, Climb over Anselm, Take it at a run, Chapel, Press on, Ridge",
  ])
}

// Odile is being asked at 14:00, and all five are in the Larch Wood.
pub fn crowded_larches() -> Story {
  played([
    "Sit for a while, Footbridge, Inch along, Dairy, Catch the goat, Larch Wood, Inch along, Chapel, Pocket the lantern, Glacier, Inch along, Hut",
    "Block Berta's way, Sit for a while, Take the ferry and leave it, Sit for a while, Larch Wood, Try it anyway, Force it, Greet Berta, Chapel, Pocket the lantern, Glacier, Inch along, Hut",
    "Take the crampons, Footbridge, Try it anyway, Wait for help, Greet Berta, Dairy, Press on, Larch Wood, Help Anselm through, Go straight through, Chapel, Block Anselm's way, Press on, Glacier",
    "Greet Berta, Block Anselm's way, Sit for a while, Footbridge, Greet Berta, Block Ilse's way, Go straight through, Dairy, Greet Anselm, Pocket the butter, Larch Wood, Inch along, Block Berta's way, Chapel",
    "Sit for a while, Greet Berta, Footbridge, Edge around Ilse, Go straight through, Dairy, Sit for a while, Larch Wood, Inch along",
  ])
}
