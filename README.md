# The Sofa on the Mountain

Five porters carry a sofa, a clock, a stove, a mirror and a bathtub to an alpine hut on the same
morning, and you live their climbs one after another. Whoever you have already been is still on the
trail, repeating your choices, until you help them, borrow from them or get in their way. Then they
improvise from the temperament that you showed. At the end, the hut's guest book has five accounts
of the one day.

Click an option, or press its number. U takes a choice back, and S skips a walk. The aim is to get
all five loads up without a dent, which can be done. From the guest book you can live any climb
again, from dawn or from any place on the way, while the other four repeat theirs. Such a climb is
headed "Living it again". C carries on as before from there, and the warden will tell you what to
change. The story is saved in your browser, and its tabs share it. In a tab that has missed
another's save, your next move only brings it up to date.

    stet run --watch    # serves the page, and prints its address
    stet test           # runs the tests
    stet prove          # proves the claims
    stet release        # writes the site to site/dist

It's written in Stet, whose pages are experimental. It has only been tried in Chromium.

## A question for the owner

**Should Anselm date his meetings by his slow clock too?** The ticket has his account go by that
clock. But the brief says that all five accounts agree on when and where people met, and the ticket
doesn't lift that rule. So it's kept: his headings run slow, and his sentences about meetings keep
true time. So under "10:55 · Gully" he may write "At 11:10 in the Gully I found Berta", of the moment
when he arrived. To have those run slow too, the brief's rule would have to change, along with its
proofs and the line at the top of the guest book.

## What the owner has settled

1. **A recorded gesture is made even if its chance comes late.** Whenever a porter is about to halt,
   cross or choose a route, any gesture recorded for them at that place is on offer too, if they
   haven't made it and a say with that porter would offer it now. Of all the recorded choices then
   on offer, the earliest is made, and it isn't improvised. Nobody improvises in this extra chance,
   you get no extra question, and a porter who's busy or camped doesn't get it.
2. **It's never too late to pick up the lantern.** While it lies at the Chapel, a porter who's there
   and hasn't had their halt gets their says and their halt as by daylight. That goes for you too.
   Afterward they camp unless they hold it. From 16:30, "Press on" and "Sit for a while" warn that
   you'll spend the night there, unless the lantern is already in your hands.
3. **Leaving a stuck porter is selfish,** by just as much as edging around one. With one who's stuck
   for the night and past helping, the first option is to wish them good night. It leans neither
   way, ends your say with them, and takes 10 minutes if they're in your way and otherwise none.
   Both accounts tell of it, and it's recorded, repeated and improvised like any other choice.
4. **Your story is guarded.** "Keep the old climb instead" asks first if the new climb has a choice
   in it. Declining changes nothing, and if another tab has changed the story meanwhile, accepting
   only brings this tab up to date. When a save can't be read, the first screen says so, and that
   beginning will replace it. The save stays untouched until you begin.
5. **An improviser follows conduct, and doesn't look ahead.** A kind one may lend away the lantern,
   or lend or leave a tool that a recorded choice needs, and suffer for it.
6. **You can go back to any place where a porter made a choice.** "Go back to here" relives that
   climb from their first choice there, with the clock at that time. The new climb starts with their
   earlier choices as the book told them. Improvised ones become yours, so they lose their italics
   and count toward temperament, and recorded ones that weren't made are dropped. Going back doesn't
   run the day backward, as living a whole climb again does. The clock is set at once, and the
   question comes half a second later.
7. **A relived climb can be finished for you.** From any of its questions, "Carry on as before" has
   the porter act just as an earlier porter would with the old climb's recorded choices and
   temperament, late gestures included, except for the choices that you've turned down. Each choice
   is added as yours, and Undo takes them back one by one. A first climb doesn't offer it.
   - Each question that you've answered in the new climb has an old answer, if anything in the old
     climb's record was on offer then, late gestures included. It's the one that carrying on would
     have repeated.
   - If you answered otherwise, you've turned that choice down. Carrying on treats it as missing
     from the record at that place, and so does the search for the old answer to your later
     questions. Other recorded choices stand, even those that were on offer beside it, and so does
     the same choice at another place.
   - If a question's old answer is a late gesture, it isn't among your options, so any answer turns
     it down. Carrying on from that question still makes it.
   - Temperament is still that of the whole old climb. So if a later question offers the choice
     again, the porter may still improvise it, and you may still choose it.
   - Undoing your answer undoes the turning down. A reload or another tab makes no difference.
   - The warden and "Show me" go by the same rule, with one change or two.
   - In a climb that was saved under earlier rules, carrying on drops the recorded choices that
     haven't been made, as going back does.
8. **The warden gives advice, unless the day is perfect.** Asking changes no choice, and he answers
   within three seconds on an ordinary computer. A slow phone may take longer over the hardest
   stories: the hardest that's known takes 3 to 6 seconds on a processor four times slower.
   - He tries replacing each choice made that day with each other option that you'd be offered at
     that moment, and has the porter carry on as before. One day beats another by more loads
     delivered, then by more delivered without a dent, then by fewer dents on all five loads.
   - He advises the best change. Ties go to the porter first in the book, then to their earliest
     choice, then to the option listed first.
   - Only if no single change beats today does he try two in one climb, the second at any later
     choice as the porter carries on. Ties go by the first change, then the second. If none of
     those beats today either, he says that he can't see a way.
   - He names the porter, and each change's place, time, old choice and new. He promises how many
     loads will be delivered and how many without a dent, and names everyone whose delivery or dents
     would change, even if their load stays on the mountain. His advice disappears when the story
     changes.
   - "Show me" relives that climb with the changes, carries on, and plays the day from the first
     change. You can still undo, or keep the old climb.
9. **Every sign is drawn in front of the porters,** so one who passes it is partly hidden for a
   while.
10. **A dented clock loses time.** Each dent in it loses 15 minutes, at once and for the rest of the
    day, whoever made it. Dents in the other loads do nothing to it.
    - Anselm's headings in the guest book go by that clock, as it stood when he arrived. So a dent
      doesn't change the heading of the place where it was made, even in the same minute. His
      meetings keep true time, for the reason under "A question for the owner".
    - He never notices, and his opening and closing lines stay as they are. Under the closing line
      the warden adds, in pencil, "This clock ended the day 30 minutes slow. The warden". That
      counts every dent, also if Anselm spent the night out. With no dent there's no note.
    - All else keeps true time: nightfall, the page's clock, the notebook, the evening's summary,
      the chart, the warden's advice, the other four accounts and "Go back to here".

These must always hold:

- The warden's promise comes true. "Show me" ends in just the day that he described, and it beats
  the old one.
- Going back changes nothing that happened before that moment, and carrying on at once gives the
  same day again. So does carrying on after you've only answered as it would have.
- Carrying on never repeats from the old record a choice that you've turned down at that place.
- None of this changes another porter's recorded choices, or loses the old climb before you open
  the guest book.
- A slow clock changes nothing that happens on the mountain, and nothing in a saved story.
- On a day when the clock has no dent, the guest book has true times throughout, and no note.

A story that was saved under earlier rules opens with every recorded choice, but may tell a
different day. If it was saved in mid-climb, you're asked the first question that your choices no
longer answer, and Undo takes back the last one that you recorded, whether or not it's still made.

## The rules that it keeps

Only your choices are stored. After each one, the whole day is told again from dawn into one log,
and the map, the cards and the guest book are all read from that.

**The log is the whole day.** The three rules of the brief rest on this one.

- Proved, for any stored choices: the log starts at dawn, and time runs forward. Each deed was
  possible, and is done by a porter whose turn has come. The next scene is what that deed made of
  the last, with each porter where it leaves them, doing what it says, and dented only if it says
  so. A porter only camps in the dark without the lantern, or when a wait for help runs out, and
  never beside the lantern with their halt still to come.
- Proved: every telling ends, with everyone who set out in the hut or a camp, or with a question
  for you that has options, and that your record doesn't answer. It can't crash, unless a sum of
  minutes or dents overflows.
- Only tested: that no sum overflows, how long each choice takes, who goes first within a
  minute, and that making a choice never changes what has already happened in that climb.

**An earlier porter repeats each recorded choice whenever it's still possible, and otherwise takes
the option closest to their past conduct.**

- Proved: every choice in the log was on offer at that moment, and the offer is exactly what
  possibilities.stet allows: the answers to the question that's due, and at a halt, a crossing or a
  route, the recorded gestures that can still be made. If anything that you chose for that porter at
  that place was on offer, it's the earliest of those. If not, it's the first of the options that
  are closest to their temperament, and just then it counts as improvised. Nobody makes a choice
  twice at one place.
- Proved: which way each choice leans, that a trait is the average of the choices that showed it,
  and that closeness is the straight distance over both traits. A porter who was kind and never
  selfish doesn't pick a selfish option over a kind one. One who was careful and never bold doesn't
  dent their load when they could creep or wait. Every say has an option that isn't selfish.
- Proved: nothing is improvised for the porter whom you're playing. Choosing adds just that choice
  to their record, undoing takes off the last, and neither changes another porter's. Moving on
  begins the next climb just when this one is over.
- Proved, as far as `thwarted_choice`: a choice that's called no longer possible is one that you
  gave that porter there, and that they haven't made. That the notebook names one is only tested.
- Only tested: how far each choice leans, that your porter gets to make all of your choices, that a
  tab which has fallen behind changes no record, and the guards on your story. The facts that the
  offer shares with its proof are tested too. How each load fits each obstacle, and which tool helps
  it there, is checked row by row. The rest are tested by examples: which tool helps further on, and
  whether the ferry is in, a porter is stuck, or one has helped another or still has a say with
  them.

**Each piece of equipment has one holder at a time.**

- Proved: each piece is with exactly one porter or at exactly one place, and starts the day at its
  home. Nobody takes, earns, uses, lends, keeps or leaves a piece that's in someone else's hands or
  lying somewhere else, or borrows from anyone but its holder.
- Proved: a piece goes where the choice says, and no other piece moves. It only changes holder at
  the place where it is, by the deed of the porter who gets it or gives it up.
- Only tested: that the map and the cards draw each piece with its holder.

**All five accounts agree on when and where people met.**

- Proved: if any scene has two porters at one place outside the hut, both accounts have them meet
  there, at the time when the later one arrived. No account has a meeting unless both were there.
- Proved, as far as the sentences that `passages` gives the guest book: both porters have one for
  each of their meetings, and both of those start with its true time and place, however slow
  Anselm's clock is.
- Only tested, on random days, both scattered and crowded: that being at a place lasts from
  arriving to setting off, that each meeting is told just once, names the other porter and stands
  under the right heading, that its time is spelled rightly, and that writing the book doesn't
  crash. That the page shows those sentences is tested on a few fixed days.

**Going back and carrying on keep the day, and the warden keeps his promise.**

- Proved, for any stored choices: after going back, the record is just what that porter chose before
  that moment, every earlier deed is as it was and in the same scene, and you're asked in the very
  scene where they chose. Carrying on keeps every deed so far and finishes the day. Each of that
  porter's later choices follows the rule for an earlier porter, by the old climb's record without
  what you've turned down, and by the whole old climb's temperament. The new record is just the
  choices that they made.
- Proved: an answer turns down its question's old answer if it differs from it, and nothing else. No
  later answer brings that choice back. If carrying on makes it after all, then a question offered
  it, and offered nothing closer to the porter's temperament. Carrying on at once gives the same
  deeds and the same night as before, and so does carrying on after you've only answered as it
  would have.
- Proved: going back, carrying on and the story that "Show me" saves all leave the other four
  records alone, and keep the old climb. One day beats another just as rule 8 says.
- Checked on every call: that the story which "Show me" saves beats today. The warden's promise and
  the porters whom he names are read from that same story.
- Only tested, on random days: that going back finds the porter's first choice at the place, that
  the meetings are logged in the same order again, and that Undo goes back one choice at a time.
  That the warden's advice is the best, with ties settled rightly, and that there's no way when he
  sees none, are tested against a slow model which plays every change by hand, on 25 stories. So is
  that his search turns down what you would. His wording, the buttons, a reload, and a tab that has
  fallen behind are tested by examples.
- `test/warden_in_time.py` times him on the built site, with the hardest story that a search found.
  That has nearly 7,000 pairs of changes, where a random, crowded one has 800 to 1,800. It took
  just over a second, and 3 to 6 with the processor slowed four times. The page stands still
  while he thinks.

**A dented clock loses time, and only in Anselm's account.**

- Proved, as far as the headings that `passages` gives the guest book: each is one of that porter's
  arrivals, and each arrival has one. Its time is true, except that Anselm's is 15 minutes earlier
  for each dent that the clock had when he arrived.
- Proved, as far as `wardens_note`: there's a note just for Anselm, and just if the clock has a
  dent. It gives 15 minutes for each. No heading is ahead of true time, or further behind than the
  note says, so an account with no note has true headings.
- Only tested, on random days: that the headings come once each, in order, and that their times
  never run backward. The rest is tested on fixed days: that the page shows those headings and the
  note, that the note fits a phone, that the saved story is unchanged, and that nightfall, the
  page's clock, the notebook, the evening, the chart, the advice and going back keep true time.
  Nothing that tells the day reads the slow clock.

It's also proved that every trail goes up, and that none is a dead end. All else that the page draws
and says is only tested. `stet prove` lists eight functions as assumed to return, among them
`options_for`, `on_offer`, `next_porter` and `outcome`, which wraps `perform`. So the claims say
nothing of a day in which one of those overflows or runs out of memory.

`slow/plant_mistakes.py` plants mistakes in a copy, one at a time, and expects a named test or proof
to catch each. It takes a few minutes, so run it by hand after changing the rules or their checks.

## What the brief left open

- A porter whom you haven't lived yet isn't on the mountain. They set out between 7:20 and 8:40,
  and not in the order that you live them, so a later climb can get ahead of an earlier one.
- A choice is remembered by its place, and not its time. Helping Berta in the Gully is repeated
  if she needs help there while the porter is free. Meeting her anywhere else is new, and is
  improvised. If two recorded choices are on offer at once, the earlier is repeated first.
- Temperament has two traits, careful to bold and selfish to kind. Each is the average of your
  choices that showed it, over the whole climb. Improvised choices don't count. A tie goes to the
  option that's listed first.
- A loan is never refused. It's only offered for a piece that the taker could still use, and a piece
  passes between porters just once at a place. Nobody blocks a porter who has helped them.
- At a meeting the newcomer acts first, if both are free. Of two who came in the same minute, it's
  the one whom you lived first. A porter who's busy or stuck gets a say only if the other is still
  there afterward. A climb ends at the hut's door, so there are no meetings inside.
- A porter has one say with each other porter at a place, and a second if that one gets stuck. The
  second lapses once they're free.
- From 16:30 a porter finishes the trail or the job that they're on, and then camps unless they have
  the lantern, or can still pick it up. Whoever is still waiting for help stays the night, lantern
  or not. The clock doesn't turn over at midnight, so a very late arrival is at 24:10.
- The notebook stops saying that a choice was no longer possible if the porter makes it later on.
- C, like the numbers, waits for the question.
- The warden's second change gives the time and the old choice of the day that his first one makes.
- The warden's note is in minutes even past an hour, and he signs it on a line of its own. It uses a
  handwriting font if the device has one that's easy to read, and otherwise plain gray letters.
- An open tab that finds a save which it can't read goes to the first screen, as a new one would.

## The code

It's all in site/src.

| Files | What they have |
|-|-|
| mountain, porters, equipment, choices, clock | The world |
| temperament, memory, turning_down | How an earlier porter decides, and one who carries on |
| scene, cues, options, effects, meetings | One moment, whose turn it is, what they can do, and what that does |
| day, accounts, story | The log, the five accounts, and the player's progress |
| tally, warden, advice | How good a day is, the search for a better one, and the story that comes of it |
| possibilities, consequences, continuity | For proofs: what can be done, what it has to do, and what makes a log whole |
| progress, repeats | Proofs that a day ends, and that nothing is chosen twice |
| courses, retelling | Proofs that the day comes out the same from the choices that were made |
| wording, narration, voices, news, counsel | The words |
| slow_clock | How slow Anselm's clock is, and the warden's note about it |
| geography, staging | Where things stand in the picture |
| game, hotkeys | The page's state |
| app and the rest | The views |

The page uses Stet's look, icons, dialog, tooltips and shortcuts. It leaves out tabs, because the
accounts are meant to be compared side by side; toasts, because news has to stay in view while you
decide; zoomable, because the whole mountain should always be in sight; and data_table, because
the page has no table.
