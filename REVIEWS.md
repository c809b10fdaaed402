# Reviews

## 2027-01-08, a second look, of 7377ab8

The first review, below, went through the rules, the warden and saving. This one went through the
pictures, the hints under the options, and the keyboard. It found one small bug, in the drawing, and
two things for the owner to decide. The code hasn't changed since the first, so its findings stand.

The stories are written as in the first review, and each was clicked through in Chromium.

### Bug: in a crowd, a porter is drawn outside the picture

In a window 360 by 740:

- Berta: Sit for a while, Footbridge, Inch along, Dairy, Catch the goat, Larch Wood, Inch along,
  Chapel, Pocket the lantern, Glacier, Inch along, Hut.
- Anselm: Block Berta's way, Sit for a while, Take the ferry and leave it, Sit for a while, Larch
  Wood, Try it anyway, Force it, Greet Berta, Chapel, Pocket the lantern, Glacier, Inch along, Hut.
- Ilse: Take the crampons, Footbridge, Try it anyway, Wait for help, Greet Berta, Dairy, Press on,
  Larch Wood, Help Anselm through, Go straight through, Chapel, Block Anselm's way, Press on,
  Glacier.
- Matteo: Greet Berta, Block Anselm's way, Sit for a while, Footbridge, Greet Berta, Block Ilse's
  way, Go straight through, Dairy, Greet Anselm, Pocket the butter, Larch Wood, Inch along, Block
  Berta's way, Chapel.
- Odile: Sit for a while, Greet Berta, Footbridge, Edge around Ilse, Go straight through, Dairy, Sit
  for a while, Larch Wood, Inch along. Look at the map. Then Block Berta's way, Greet Anselm, Greet
  Ilse, Block Matteo's way, Chapel, Greet Anselm, Greet Ilse, Press on. In her account, choose the
  meeting with Berta at 14:00.

**What it did.**

- At Odile's question at 14:00, all five are in the Larch Wood. She, her bathtub and the "You" are
  wholly off the map's right edge, and so is more than half of Matteo. It's the same 390 and 412
  wide. At 1024 by 768 and 1280 by 1024, a quarter of the bathtub shows. At 1366 by 768 it all does.
- The picture over "At 14:00 in the Larch Wood Berta found me" has the other four, and only the rim
  of the bathtub. In another story, with all five at the Station, Odile was likewise missing from
  the picture of her meeting with Matteo. Wide windows show her.

**The right answer** is that everyone at the place is in the picture. The map is where you see
yourself, the book says "Choose a meeting to see it", and README.md's rule 9 only lets a porter be
partly hidden, by a sign. The day itself is right, and this is rare: on a phone, your own porter
would be at least half off the map at 38 of the 120,455 questions in 2,000 random stories.

### For the owner to decide

1. **A lent tool mostly goes unused, though its hint says that it helps.** An earlier porter's
   recorded "Try it anyway", "Inch along" or "Take it at a run" is still possible with the tool in
   hand, so they repeat it, just as the brief says. Nothing tells the player so. In those 2,000
   stories, a borrower came to cross 320 times with your tool where it would help, and used it 57
   times. Here the loan's hint is "Helps the sofa on the Ridge", and Berta spends the night stuck on
   the Ridge, holding the rope.
   - Berta: Sit for a while, Footbridge, Take it at a run, Dairy, Catch the goat, Larch Wood, Take
     it at a run, Chapel, Pocket the lantern, Ridge, Try it anyway, Wait for help.
   - Anselm: Greet Berta, Take the rope, Footbridge, Inch along, Dairy, Lend Berta the rope, Press
     on, Larch Wood, Greet Berta, Try it anyway, Wait for help.
2. **Before 16:30, a hint can be reassuring about a choice that ends the climb.** Rule 2 only asks
   for a warning from 16:30. The clock and each option's length are on show, and Undo works.
   - Berta: Take the crampons, Take the ferry and send it back, Sit for a while, Larch Wood, Inch
     along, Chapel, Press on, Glacier. That last hint, at 14:40, is "Your crampons will see you
     through. Then 50 min to the Hut." She arrives at 16:40, and camps without trying to cross. It
     went that way 241 times in the 3,749 that a player followed such a hint.
   - Berta: Sit for a while, Footbridge, Inch along, Dairy, Catch the goat, Larch Wood, Inch along,
     Chapel, Sit for a while. That last hint, at 16:00, is "Lets the others catch up, or get ahead."
     She spends the night beside the lantern.

### What else I tried, and found right

- A whole story by keyboard alone. The number pad, Caps Lock and digits that need Shift all work,
  and Ctrl, Alt or Meta with a key makes no move. Keys still work after a click on the map.
- Double clicks on "Open the guest book", "Go back to here", living a climb again, asking the warden
  and "Show me", in eight sizes of window. Each acted once.
- 80 random stories in Chromium, with 1,350 meetings. The chart's lines and rings, the replay and
  the furniture in the hut all agreed with the guest book.
- Dark mode, a phone on its side, a browser that refuses storage, which is reported, and another tab
  replacing or clearing the story while a meeting's picture is open.
- In a throwaway test of 3,000 random stories, every warning that a choice would end the day or mean
  a night at the Chapel came true, and help always got a load past its obstacle.

## 2027-01-08, of 22136a0

One small bug, in the notebook's wording, and three things for the owner to decide. Nothing that I
tried broke the brief's three rules or the warden's promise.

In the stories below, each list is one climb's choices, in order. "Footbridge" stands for "Make for
the Footbridge", and so on. Each was clicked through on the built site, in Chromium.

### Bug: the notebook says that a choice never came up, when it did

- Berta: Take the crampons, Footbridge, Inch along, Dairy, Sit for a while, Larch Wood, Inch along,
  Chapel, Pocket the lantern, Ridge, Try it anyway, Wait for help.
- Anselm: Take the blanket, Footbridge, Help Berta through, Take it at a run, Dairy, Block Berta's
  way, Pocket the butter, Larch Wood, Try it anyway, Force it, Block Berta's way, Chapel, Sit for a
  while.
- Ilse: Sit for a while, Footbridge. Then read her notebook's entry for 9:40 on the Footbridge.

**What it did.** At Ilse's question, the entry reads "Anselm blocked Berta's way. Improvised: this
never came up when you were Anselm." Earlier in her walk, the same entry gave the reason as "“Help
Berta through” was no longer possible."

**The right answer** is a true reason, or none. It did come up: as Anselm, the player met Berta on
the Footbridge, was offered "Block Berta's way", and chose to help her. README.md has the notebook
drop "no longer possible" once the choice is made later, but not put something false in its place.
The day itself is right. news.tests expects this wording in two related cases.

### For the owner to decide

1. **Anselm's meetings keep true time, under his slow headings.** This is README.md's open question.
   The ticket has his account go by his clock, and the brief has the accounts agree. It shows often:
   of 7,407 random days with a dented clock, 5,276 had a meeting after a dent. Rarely, his account
   even runs backward. In this story he writes "At 16:10 on the Ridge Matteo found me", and his next
   heading is "16:05 · Hut".
   - Berta: Take the rope, Take the ferry and send it back, Pocket the butter, Larch Wood, Inch
     along, Chapel, Hang the bell, Ridge, Try it anyway, Wait for help.
   - Anselm: Take nothing, Footbridge, Take it at a run, Dairy, Catch the goat, Larch Wood, Block
     Berta's way, Try it anyway, Force it, Chapel, Borrow Berta's rope, Press on, Ridge.
   - Ilse: Take nothing, Footbridge, Try it anyway, Wait for help.
   - Matteo: Take the crampons, Footbridge, Lend Anselm the crampons, Climb over Ilse, Go straight
     through, Dairy, Block Anselm's way, Press on, Larch Wood, Borrow Berta's rope, Take it at a
     run, Chapel, Block Berta's way, Sit for a while, Ridge.
   - Odile: Take the blanket, Take the ferry and leave it, Catch the goat, Larch Wood, Take it at a
     run, Chapel, Sit for a while, Glacier, Try it anyway, Force it.
2. **"Start a new story" isn't guarded against another tab.** Press it during Berta's first climb,
   and leave the question open. Have another tab save a finished story. "Tear them out" then erases
   that story, where "Give it up" would only catch up. It does the same in a tab that has missed the
   save and still shows Berta, although README.md says that the next move there only brings it up to
   date. I had to stage the missed save, since Chromium caught up after both a freeze and Back.
3. **The warden can still say "in place of", and have the porter do both.** README.md's rule 7
   allows it, since the old choice comes back improvised, and his promise holds. It happened once in
   1,497 pieces of advice. In this story his second change is "“Borrow Odile's rope” in place of
   “Help Odile through”", and after "Show me" Berta borrows the rope and then helps her.
   - Berta: Sit for a while, Footbridge, Take it at a run, Dairy, Press on, Gully, Try it anyway,
     Wait for help.
   - Anselm: Block Berta's way, Take the rope, Take the ferry and leave it, Pocket the butter,
     Gully, Go straight through, Chapel, Sit for a while, Glacier, Inch along, Hut.
   - Ilse: Take nothing, Footbridge, Try it anyway, Wait for help, Help Berta through, Dairy, Greet
     Berta, Sit for a while, Gully, Edge around Berta, Inch along, Chapel, Pocket the lantern,
     Ridge, Inch along, Hut.
   - Matteo: Greet Berta, Block Anselm's way, Sit for a while, Footbridge, Go straight through,
     Dairy, Greet Ilse, Sit for a while, Larch Wood, Inch along, Chapel.
   - Odile: Take the rope, Take the ferry and leave it, Catch the goat, Gully, Try it anyway, Wait
     for help, Help Berta through, Chapel, Lend Berta the rope, Sit for a while, Glacier.

### What else I tried, and found right

- In Chromium: the slow clock's cases 1 to 6, the note on a phone 360 wide, keys under an open
  dialog, double clicks on the buttons that throw work away, two tabs, a save cut short, and full
  storage, which is reported. The warden answered the hardest known story in under a second.
- About 900 random clicks, after which each piece of equipment was drawn once and the accounts
  agreed on every meeting. In 114 reloads along such a walk, the story came back as it was.
- 150 random stories, whose accounts and advice in Chromium matched those of the rules run in a test.
- In throwaway tests, 1,600 random stories, each with four rounds of going back, choosing, undoing
  and carrying on. No choice changed the past, carrying on at once gave the same day, and the old
  climb always came back. From 400 of them I followed the warden until he had no more to say, and
  each change was made at the time and place that he named.
