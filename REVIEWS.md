# Reviews

## 2027-01-08, of 22136a0

One small bug, in the notebook's wording, and three things for the owner to decide. Nothing that I
tried broke the brief's three rules or the warden's promise.

In the stories below, each list is one climb's choices, in order. "Footbridge" stands for "Make for
the Footbridge", and so on. Each was clicked through on the built site, in Chromium.

### Bug: the notebook says that a choice never came up, when it did

- Berta: Take the crampons, Footbridge, Inch along, Dairy, Sit for a while, Larch Wood, Inch along,
  Chapel, Pocket the lantern, Ridge, Try it anyway, Wait for help.
- Anselm: Take the blanket, Footbridge, Help Berta through, Take it at a run, Dairy, Block Berta's
  way, Pocket the butter, Larch Wood, Try it anyway, Force it, Block Berta's way, Chapel, Sit for a
  while.
- Ilse: Sit for a while, Footbridge. Then read her notebook's entry for 9:40 on the Footbridge.

**What it did.** At Ilse's question, the entry reads "Anselm blocked Berta's way. Improvised: this
never came up when you were Anselm." Earlier in her walk, the same entry gave the reason as "“Help
Berta through” was no longer possible."

**The right answer** is a true reason, or none. It did come up: as Anselm, the player met Berta on
the Footbridge, was offered "Block Berta's way", and chose to help her. README.md has the notebook
drop "no longer possible" once the choice is made later, but not put something false in its place.
The day itself is right. news.tests expects this wording in two related cases.

### For the owner to decide

1. **Anselm's meetings keep true time, under his slow headings.** This is README.md's open question.
   The ticket has his account go by his clock, and the brief has the accounts agree. It shows often:
   of 7,407 random days with a dented clock, 5,276 had a meeting after a dent. Rarely, his account
   even runs backward. In this story he writes "At 16:10 on the Ridge Matteo found me", and his next
   heading is "16:05 · Hut".
   - Berta: Take the rope, Take the ferry and send it back, Pocket the butter, Larch Wood, Inch
     along, Chapel, Hang the bell, Ridge, Try it anyway, Wait for help.
   - Anselm: Take nothing, Footbridge, Take it at a run, Dairy, Catch the goat, Larch Wood, Block
     Berta's way, Try it anyway, Force it, Chapel, Borrow Berta's rope, Press on, Ridge.
   - Ilse: Take nothing, Footbridge, Try it anyway, Wait for help.
   - Matteo: Take the crampons, Footbridge, Lend Anselm the crampons, Climb over Ilse, Go straight
     through, Dairy, Block Anselm's way, Press on, Larch Wood, Borrow Berta's rope, Take it at a
     run, Chapel, Block Berta's way, Sit for a while, Ridge.
   - Odile: Take the blanket, Take the ferry and leave it, Catch the goat, Larch Wood, Take it at a
     run, Chapel, Sit for a while, Glacier, Try it anyway, Force it.
2. **"Start a new story" isn't guarded against another tab.** Press it during Berta's first climb,
   and leave the question open. Have another tab save a finished story. "Tear them out" then erases
   that story, where "Give it up" would only catch up. It does the same in a tab that has missed the
   save and still shows Berta, although README.md says that the next move there only brings it up to
   date. I had to stage the missed save, since Chromium caught up after both a freeze and Back.
3. **The warden can still say "in place of", and have the porter do both.** README.md's rule 7
   allows it, since the old choice comes back improvised, and his promise holds. It happened once in
   1,497 pieces of advice. In this story his second change is "“Borrow Odile's rope” in place of
   “Help Odile through”", and after "Show me" Berta borrows the rope and then helps her.
   - Berta: Sit for a while, Footbridge, Take it at a run, Dairy, Press on, Gully, Try it anyway,
     Wait for help.
   - Anselm: Block Berta's way, Take the rope, Take the ferry and leave it, Pocket the butter,
     Gully, Go straight through, Chapel, Sit for a while, Glacier, Inch along, Hut.
   - Ilse: Take nothing, Footbridge, Try it anyway, Wait for help, Help Berta through, Dairy, Greet
     Berta, Sit for a while, Gully, Edge around Berta, Inch along, Chapel, Pocket the lantern,
     Ridge, Inch along, Hut.
   - Matteo: Greet Berta, Block Anselm's way, Sit for a while, Footbridge, Go straight through,
     Dairy, Greet Ilse, Sit for a while, Larch Wood, Inch along, Chapel.
   - Odile: Take the rope, Take the ferry and leave it, Catch the goat, Gully, Try it anyway, Wait
     for help, Help Berta through, Chapel, Lend Berta the rope, Sit for a while, Glacier.

### What else I tried, and found right

- In Chromium: the slow clock's cases 1 to 6, the note on a phone 360 wide, keys under an open
  dialog, double clicks on the buttons that throw work away, two tabs, a save cut short, and full
  storage, which is reported. The warden answered the hardest known story in under a second.
- About 900 random clicks, after which each piece of equipment was drawn once and the accounts
  agreed on every meeting. In 114 reloads along such a walk, the story came back as it was.
- 150 random stories, whose accounts and advice in Chromium matched those of the rules run in a test.
- In throwaway tests, 1,600 random stories, each with four rounds of going back, choosing, undoing
  and carrying on. No choice changed the past, carrying on at once gave the same day, and the old
  climb always came back. From 400 of them I followed the warden until he had no more to say, and
  each change was made at the time and place that he named.
