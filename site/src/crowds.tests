// For each place outside the hut, a story that brings all five porters there at once.
import ./mountain { Place }
import ./playing { played }
import ./story { Story }

pub fn crowd_at(place: Place) -> Story {
  match place {
    :station => played([
      "Sit for a while, Take the ferry and leave it, Press on, Gully, Try it anyway, Force it, Chapel, Press on, Glacier, Inch along",
      "Block Berta's way, Take the crampons, Take the ferry and send it back, Press on, Gully, Go straight through, Chapel, Pocket the lantern, Ridge, Take it at a run, Hut",
      "Sit for a while, Block Berta's way, Block Anselm's way, Footbridge, Try it anyway, Wait for help",
      "Block Berta's way, Sit for a while, Take the ferry and send it back, Sit for a while, Larch Wood, Take it at a run, Chapel, Press on, Ridge",
      "Sit for a while, Block Berta's way, Block Anselm's way, Block Ilse's way, Block Matteo's way, Take the ferry and send it back, Press on, Larch Wood, Inch along, Chapel, Press on, Glacier",
    ])
    :footbridge => played([
      "Take nothing, Footbridge, Inch along, Dairy, Pocket the butter, Gully, Try it anyway, Force it, Chapel, Press on, Glacier",
      "Take nothing, Footbridge, Block Berta's way, Inch along, Dairy, Sit for a while, Larch Wood, Try it anyway, Force it, Chapel, Press on",
      "Take nothing, Footbridge, Try it anyway, Wait for help",
      "Take nothing, Footbridge, Block Berta's way, Block Anselm's way, Climb over Ilse, Go straight through, Dairy, Pocket the butter, Gully, Take it at a run, Chapel, Press on, Ridge, Try it anyway, Force it",
      "Sit for a while, Block Berta's way, Footbridge, Block Anselm's way, Greet Berta, Climb over Ilse, Go straight through, Dairy, Press on, Larch Wood, Inch along, Chapel, Sit for a while",
    ])
    :dairy => played([
      "Take nothing, Take the ferry and send it back, Sit for a while, Gully, Try it anyway, Wait for help",
      "Take nothing, Footbridge, Take it at a run, Dairy, Block Berta's way, Sit for a while, Larch Wood, Try it anyway, Force it, Chapel, Press on, Glacier",
      "Take the rope, Take the ferry and leave it, Sit for a while, Gully, Take it at a run, Chapel, Pocket the lantern, Glacier, Try it anyway, Force it, Hut",
      "Take nothing, Footbridge, Block Berta's way, Go straight through, Dairy, Catch the goat, Block Berta's way, Larch Wood, Help Anselm through, Take it at a run, Chapel, Block Anselm's way, Sit for a while",
      "Take the blanket, Take the ferry and send it back, Sit for a while, Block Berta's way, Block Anselm's way, Block Ilse's way, Block Matteo's way, Larch Wood, Inch along, Chapel, Sit for a while, Ridge",
    ])
    :larches => played([
      "Take nothing, Take the ferry and leave it, Pocket the butter, Larch Wood, Inch along, Chapel, Pocket the lantern, Glacier, Take it at a run, Hut",
      "Take nothing, Footbridge, Take it at a run, Dairy, Press on, Larch Wood, Block Berta's way, Try it anyway, Wait for help",
      "Take nothing, Take the ferry and send it back, Pocket the butter, Larch Wood, Go straight through, Chapel, Press on, Glacier, Try it anyway, Force it",
      "Take nothing, Take the ferry and send it back, Catch the goat, Larch Wood, Block Berta's way, Climb over Anselm, Inch along, Chapel",
      "Take nothing, Take the ferry and send it back, Press on, Larch Wood, Inch along, Block Berta's way, Help Anselm through, Block Matteo's way, Chapel, Greet Anselm, Sit for a while",
    ])
    :gully => played([
      "Take nothing, Take the ferry and send it back, Pocket the butter, Gully, Try it anyway, Wait for help",
      "Take the rope, Footbridge, Take it at a run, Dairy, Sit for a while, Gully, Edge around Berta, Go straight through, Chapel, Press on, Ridge, Use the rope, Keep the rope, Hut",
      "Take the crampons, Take the ferry and send it back, Pocket the butter, Gully, Inch along, Chapel, Press on, Glacier, Try it anyway, Force it, Hut",
      "Take nothing, Take the ferry and send it back, Greet Anselm, Sit for a while, Gully, Climb over Berta, Block Anselm's way, Inch along, Chapel, Press on, Glacier, Help Ilse through, Take it at a run",
      "Take the blanket, Take the ferry and send it back, Pocket the butter, Gully, Try it anyway, Wait for help",
    ])
    :chapel => played([
      "Sit for a while, Take the ferry and send it back, Pocket the butter, Gully, Try it anyway, Wait for help",
      "Block Berta's way, Take nothing, Take the ferry and send it back, Press on, Gully, Go straight through, Chapel, Sit for a while, Ridge, Take it at a run, Hut",
      "Take nothing, Take the ferry and send it back, Press on, Gully, Take it at a run, Chapel, Sit for a while, Ridge, Take it at a run, Hut",
      "Block Berta's way, Take nothing, Footbridge, Go straight through, Dairy, Sit for a while, Gully, Take it at a run, Chapel, Sit for a while, Ridge, Try it anyway, Force it",
      "Take the rope, Take the ferry and send it back, Press on, Gully, Try it anyway, Force it, Chapel, Block Anselm's way, Sit for a while, Block Berta's way, Block Ilse's way, Block Matteo's way, Glacier",
    ])
    :glacier => played([
      "Take nothing, Take the ferry and send it back, Press on, Larch Wood, Take it at a run, Chapel, Hang the bell, Glacier, Inch along, Hut",
      "Take nothing, Footbridge, Take it at a run, Dairy, Press on, Gully, Go straight through, Chapel, Sit for a while, Glacier, Inch along, Block Berta's way, Hut",
      "Take nothing, Take the ferry and send it back, Press on, Gully, Take it at a run, Chapel, Sit for a while, Glacier, Try it anyway, Wait for help",
      "Take nothing, Take the ferry and send it back, Sit for a while, Larch Wood, Block Berta's way, Inch along, Chapel, Greet Berta, Press on, Glacier",
      "Take the crampons, Take the ferry and send it back, Press on, Larch Wood, Take it at a run, Chapel, Block Anselm's way, Press on, Glacier, Try it anyway, Wait for help",
    ])
    :ridge => played([
      "Take nothing, Take the ferry and send it back, Pocket the butter, Gully, Try it anyway, Wait for help",
      "Take nothing, Footbridge, Take it at a run, Dairy, Press on, Gully, Help Berta through, Go straight through, Chapel, Greet Berta, Pocket the lantern, Ridge, Climb over Berta, Inch along, Hut",
      "Take nothing, Take the ferry and send it back, Press on, Gully, Take it at a run, Chapel, Sit for a while, Ridge, Inch along, Block Anselm's way, Hut",
      "Take nothing, Take the ferry and leave it, Press on, Block Anselm's way, Gully, Take it at a run, Chapel, Hang the bell, Ridge, Block Ilse's way, Try it anyway, Wait for help",
      "Take the crampons, Take the ferry and send it back, Press on, Gully, Try it anyway, Force it, Greet Anselm, Chapel, Greet Anselm, Block Matteo's way, Press on, Ridge, Edge around Berta, Block Anselm's way, Inch along, Block Ilse's way, Help Matteo through",
    ])
    :hut => panic("nobody meets in the hut")
  }
}
