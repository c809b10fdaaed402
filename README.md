# The Sofa on the Mountain

Five porters carry a sofa, a clock, a stove, a mirror and a bathtub to an alpine hut on the same
morning, and you live their climbs one after another. Whoever you have already been is still on the
trail, repeating your choices, until you help them, borrow from them or get in their way. Then they
improvise from the temperament that you showed. At the end, the hut's guest book has five accounts
of the one day.

Click an option, or press its number. U takes a choice back, and S skips a walk. The aim is to get
all five loads up without a dent, which can be done. From the guest book you can live any climb
again, from dawn or from any place on the way, while the other four repeat theirs. Such a climb is
headed "Living it again". C carries on as before from there, and the warden will tell you what to
change. The story is saved in your browser, and its tabs share it. In a tab that has missed
another's save, your next move only brings it up to date.

    stet run --watch    # serves the page, and prints its address
    stet test           # runs the tests
    stet prove          # proves the claims
    stet release        # writes the site to site/dist

It's written in Stet, whose pages are experimental. It has only been tried in Chromium.

## What the owner has settled

1. **A recorded gesture is made even if its chance comes late.** Whenever a porter is about to halt,
   cross or choose a route, any gesture recorded for them at that place is on offer too, if they
   haven't made it and a say with that porter would offer it now. Of all the recorded choices then
   on offer, the earliest is made, and it isn't improvised. Nobody improvises in this extra chance,
   you get no extra question, and a porter who's busy or camped doesn't get it.
2. **It's never too late to pick up the lantern.** While it lies at the Chapel, a porter who's there
   and hasn't had their halt gets their says and their halt as by daylight. That goes for you too.
   Afterward they camp unless they hold it.
3. **Leaving a stuck porter is selfish,** by just as much as edging around one. With one who's stuck
   for the night and past helping, the first option is to wish them good night. It leans neither
   way, ends your say with them, and takes 10 minutes if they're in your way and otherwise none.
   Both accounts tell of it, and it's recorded, repeated and improvised like any other choice.
4. **Your story is guarded.** "Keep the old climb instead" asks first if the new climb has a choice
   in it, and "Start a new story" always does. Declining changes nothing. Accepting only acts on the
   story that was on show when you pressed the button. If anything else has been saved since, even
   something unreadable, it only brings this tab up to date. When a save can't be read, the first
   screen says so, and that beginning will replace it. The save stays untouched until you begin from
   a screen that says so.
5. **An improviser follows conduct, and doesn't look ahead.** A kind one may lend away the lantern,
   or lend or leave a tool that a recorded choice needs, and suffer for it.
6. **You can go back to any place where a porter made a choice.** "Go back to here" relives that
   climb from their first choice there, with the clock at that time. The new climb starts with their
   earlier choices as the book told them. Improvised ones become yours, so they lose their italics
   and count toward temperament, and recorded ones that weren't made are dropped. Going back doesn't
   run the day backward, as living a whole climb again does. The clock is set at once, and the
   question comes half a second later.
7. **A relived climb can be finished for you.** From any of its questions, "Carry on as before" has
   the porter act just as an earlier porter would with the old climb's recorded choices and
   temperament, late gestures included, except for the choices that you've turned down. Each choice
   is added as yours, and Undo takes them back one by one. A first climb doesn't offer it.
   - Each question that you've answered in the new climb has an old answer, if anything in the old
     climb's record was on offer then, late gestures included. It's the one that carrying on would
     have repeated.
   - If you answered otherwise, you've turned that choice down. Carrying on treats it as missing
     from the record at that place, and so does the search for the old answer to your later
     questions. Other recorded choices stand, even those that were on offer beside it, and so does
     the same choice at another place.
   - If a question's old answer is a late gesture, it isn't among your options, so any answer turns
     it down. Carrying on from that question still makes it.
   - Temperament is still that of the whole old climb. So if a later question offers the choice
     again, the porter may still improvise it, and you may still choose it.
   - Undoing your answer undoes the turning down. A reload or another tab makes no difference.
   - The warden and "Show me" go by the same rule, with one change or two.
   - In a climb that was saved under earlier rules, carrying on drops the recorded choices that
     haven't been made, as going back does.
8. **The warden gives advice, unless the day is perfect.** Asking changes no choice, and he answers
   within three seconds on an ordinary computer. A slow phone may take longer over the hardest
   stories: the hardest that's known takes 3 to 6 seconds on a processor four times slower.
   - He tries replacing each choice made that day with each other option that you'd be offered at
     that moment, and has the porter carry on as before. One day beats another by more loads
     delivered, then by more delivered without a dent, then by fewer dents on all five loads.
   - He advises the best change. Ties go to the porter first in the book, then to their earliest
     choice, then to the option listed first.
   - Only if no single change beats today does he try two in one climb, the second at any later
     choice as the porter carries on. Ties go by the first change, then the second. If none of
     those beats today either, he says that he can't see a way.
   - He names the porter, and each change's place, time, old choice and new. He promises how many
     loads will be delivered and how many without a dent, and names everyone whose delivery or dents
     would change, even if their load stays on the mountain. His advice disappears when the story
     changes.
   - "Show me" relives that climb with the changes, carries on, and plays the day from the first
     change. You can still undo, or keep the old climb.
   - The porter may still improvise the choice that he replaced, since his promise holds.
9. **Every sign is drawn in front of the porters,** so one who passes it is partly hidden for a
   while. Everyone at a place is wholly in the picture with their load, on the map and in the
   picture of a meeting, in any window from 360 wide.
10. **A dented clock loses time.** Each dent in it loses 15 minutes, at once and for the rest of the
    day, whoever made it. Dents in the other loads do nothing to it.
    - Anselm's headings in the guest book go by that clock, as it stood when he arrived. So a dent
      doesn't change the heading of the place where it was made, even in the same minute. His
      meetings keep true time, since the accounts must agree. So under "10:55 · Gully" he may write
      "At 11:10 in the Gully I found Berta".
    - He never notices, and his opening and closing lines stay as they are. Under the closing line
      the warden adds, in pencil, "This clock ended the day 30 minutes slow. The warden". That
      counts every dent, also if Anselm spent the night out. With no dent there's no note.
    - All else keeps true time: nightfall, the page's clock, the notebook, the evening's summary,
      the chart, the warden's advice, the other four accounts and "Go back to here".
11. **An option warns you of the night** if its length takes you to 16:30 or later, outside the hut,
    without the lantern. It doesn't if the lantern lies at the Chapel, and the option leaves you
    there with your halt still to come.
    - The words are "Without the lantern, you'll spend the night here." A route names its end, as in
      "…the night on the Glacier."
    - The warning replaces the hint of a route or of sitting down, and follows any other hint. "Wait
      for help" keeps its own hints.
    - It looks at this one choice, as things stand, and doesn't foresee what others will do. Someone
      may still hold you up, help you, or take the lantern first.
12. **A loan's hint says if your old choices would waste it.** That's where the borrower's record has
    them cross that place without the tool, or take another route from a fork that they haven't yet
    left: "Would help the sofa on the Ridge, but as Berta you chose “Try it anyway”."
    - Each place where the tool helps then gets its own sentence, from the lowest up.
    - It goes by the record alone. It doesn't foresee what the borrower will improvise, whether
      they'll get that far, or that a recorded choice such as the ferry will no longer be possible.
13. **The notebook only gives a true reason for improvising.** It says "this never came up" only if
    the porter's record has no answer to that question at that place. Every gesture toward one
    porter answers the same question. Where neither this reason nor "no longer possible" applies, it
    says just "Improvised."

These must always hold:

- No button erases a story that you haven't seen.
- The notebook never says that something didn't come up when the record answers it.
- The warden's promise comes true. "Show me" ends in just the day that he described, and it beats
  the old one.
- Going back changes nothing that happened before that moment, and carrying on at once gives the
  same day again. So does carrying on after you've only answered as it would have.
- Carrying on never repeats from the old record a choice that you've turned down at that place.
- None of this changes another porter's recorded choices, or loses the old climb before you open
  the guest book.
- Hints, reasons and pictures change nothing in the day that a saved story tells.
- A slow clock changes nothing that happens on the mountain, and nothing in a saved story.
- On a day when the clock has no dent, the guest book has true times throughout, and no note.

A story that was saved under earlier rules opens with every recorded choice, but may tell a
different day. If it was saved in mid-climb, you're asked the first question that your choices no
longer answer, and Undo takes back the last one that you recorded, whether or not it's still made.

## The rules that it keeps

Only your choices are stored. After each one, the whole day is told again from dawn into one log,
and the map, the cards and the guest book are all read from that.

The proofs below hold for any stored choices, and all have the same two limits:

- They stop short of the screen. What the page shows, what its buttons do, saving, reloading and
  sharing a story between tabs are only tested, as is the wording, except where it's said below.
- They say nothing of a day in which a sum of minutes or dents overflows, or memory runs out. That
  no sum overflows is only tested. `stet prove` lists the functions that it assumes will return.

**The log is the whole day.** The three rules of the brief rest on this one.

- Proved: the log starts at dawn, and time runs forward. Everything in it was possible, and is done
  by a porter whose turn has come. Nobody moves, gets stuck, gets free or takes a dent unless
  something in the log causes it.
- Proved: a porter only camps in the dark without the lantern, or when a wait for help runs out.
  Nobody camps beside the lantern before they've had their halt there.
- Proved: telling the day never hangs or crashes. It stops when everyone who set out is in the hut
  or a camp, or at a question that you haven't answered yet, which always has options.
- Only tested: how long each choice takes, including a wait for help, and who goes first within a
  minute. So is the rule that a choice never changes what has already happened in that climb.

**An earlier porter repeats each recorded choice whenever it's still possible, and otherwise takes
the option closest to their past conduct.**

- Proved: a porter is offered every possible answer to the question in front of them. At a halt, a
  crossing or a route, they're also offered any recorded gesture that they can still make. Nothing
  else is offered or chosen, and nobody makes a choice twice at one place. What counts as possible
  is written in possibilities.stet.
- Proved: if anything that you chose for that porter at that place is on offer, they repeat the
  earliest of those. Otherwise, and only then, they improvise: they take the option that's closest
  to their temperament, or the first listed if there's a tie.
- Proved: which way each choice leans, that a trait is the average of the choices that showed it,
  rounded toward neutral, and that closeness is the straight distance over both traits.
- Proved: a porter who was kind and never selfish doesn't pick a selfish option over a kind one. One
  who was careful and never bold doesn't dent their load when they could inch along or wait. At
  every meeting, there's an option that isn't selfish.
- Proved: nothing is improvised for the porter whom you're playing, unless you have them carry on.
  Choosing adds just that choice to their record, undoing takes off the last, and neither changes
  another porter's. The next climb can begin just when this one is over.
- Proved: a choice that the notebook calls no longer possible is one that you gave that porter
  there, and that they haven't made. It says "this never came up" of an improvised choice just when
  their record has no answer to that question at that place.
- Only tested: how far each choice leans, the order in which options are listed, and that your
  porter gets to make all of your choices.
- Only tested: the facts that decide what's possible. How each load fits each obstacle, and which
  tool helps it there, is checked row by row. Examples cover the rest: which tool helps further on,
  whether the ferry is in, who's stuck, who has helped whom, and who still has a say with whom.
- Checked by the compiler: every write to the save goes through one function. It's only tested that
  this leaves alone a save that you haven't seen, and that each button tells it which story you saw.

**Each piece of equipment has one holder at a time.**

- Proved: each piece is with exactly one porter or at exactly one place, and starts the day at its
  home. Nobody takes, earns, uses, lends, keeps or leaves a piece that's in someone else's hands or
  lying somewhere else, or borrows from anyone but its holder.
- Proved: a piece goes where the choice says, and no other piece moves. It only changes holder at
  the place where it is, and by a choice of the porter who gets it or gives it up.

**All five accounts agree on when and where people met.**

- Proved: whenever two porters are at one place outside the hut, both accounts have them meet there,
  at the time when the later one arrived. No account has a meeting unless both were there.
- Proved: each of the two has a sentence about that meeting. Both sentences start with its true time
  and place, however slow Anselm's clock is.
- Only tested, on random days, both scattered and crowded: that being at a place lasts from
  arriving to setting off, that each meeting is told just once, names the other porter and stands
  under the right heading, that its time is written correctly, and that writing the book doesn't
  crash.

**Going back and carrying on keep the day, and the warden keeps his promise.**

- Proved: going back changes nothing before that moment, and asks you the question that the porter
  faced then. The new climb has just the choices that they had made so far.
- Proved: carrying on keeps the day so far, and finishes it. The porter acts as an earlier porter
  would, with the old climb's temperament, and its choices except those that you've turned down. The
  new climb has just the choices that they made.
- Proved: you turn down an old choice just when carrying on would have repeated it and you answer
  otherwise. No later answer undoes that. If the porter still makes it while carrying on, it's
  because a question offered it, and offered nothing closer to their temperament.
- Proved: going back and carrying on at once gives the same day as before. So does carrying on after
  you've only answered as it would have.
- Proved: going back, carrying on and "Show me" all leave the other four records alone, and keep the
  old climb. One day beats another just as rule 8 says.
- Checked each time that he's asked: the story which "Show me" saves beats today. His promise, and
  the porters whom he names, are read from that same story.
- Only tested, on random days: that going back finds the porter's first choice at the place, that
  the meetings come in the same order again, and that Undo goes back one choice at a time.
- Only tested, on 25 stories, against a slow model that plays every change by hand: that the
  warden's advice is the best, with ties settled rightly, that "Show me" makes just the changes that
  he names, and that there's no way when he sees none.
- `test/warden_in_time.py` times him on the built site, with the hardest story that a search found.
  That has nearly 7,000 pairs of changes, where a random, crowded one has 800 to 1,800. It took
  just over a second, and 3 to 6 with the processor slowed four times. The page stands still
  while he thinks.

**A dented clock loses time, and only in Anselm's headings.**

- Proved: each heading in an account is one of that porter's arrivals, and each arrival has one. Its
  time is true, except that Anselm's is 15 minutes earlier for each dent that the clock had when he
  arrived.
- Proved: the warden writes a note just for Anselm, and just if the clock has a dent. It gives 15
  minutes for each. No heading is ahead of true time, or further behind than the note says, so an
  account with no note has true headings.
- Only tested, on random days: that the headings come once each, in order, and that their times
  never run backward.
- Only tested, on fixed days: that the saved story is unchanged, and that nightfall, the page's
  clock, the notebook, the evening, the chart, the advice and going back keep true time. Nothing
  that tells the day reads the slow clock.

**The hints and the pictures** are only tested.

- On random days, every option but a wait for help is played out with the others standing still, and
  it warns just when the porter then camps. Every loan of a tool is played out too, and its hint
  names each recorded choice that wastes it. The crampons are never "it".
- In Chromium, a crowd of five is measured at every place outside the hut, in six sizes of window,
  on the map and in the picture of their meeting.

It's also proved that every trail goes up, and that none is a dead end.

`slow/plant_mistakes.py` plants mistakes in a copy, one at a time, and expects a named test or proof
to catch each. It takes a few minutes, so run it by hand after changing the rules or their checks.

## What the brief left open

- A porter whom you haven't lived yet isn't on the mountain. They set out between 7:20 and 8:40,
  and not in the order that you live them, so a later climb can get ahead of an earlier one.
- A choice is remembered by its place, and not its time. Helping Berta in the Gully is repeated
  if she needs help there while the porter is free. Meeting her anywhere else is new, and is
  improvised. If two recorded choices are on offer at once, the earlier is repeated first.
- Temperament has two traits, careful to bold and selfish to kind. Each is the average of your
  choices that showed it, over the whole climb. Improvised choices don't count. A tie goes to the
  option that's listed first.
- A loan is never refused. It's only offered for a piece that the taker could still use, and a piece
  passes between porters just once at a place. Nobody blocks a porter who has helped them.
- At a meeting the newcomer acts first, if both are free. Of two who came in the same minute, it's
  the one whom you lived first. A porter who's busy or stuck gets a say only if the other is still
  there afterward. A climb ends at the hut's door, so there are no meetings inside.
- A porter has one say with each other porter at a place, and a second if that one gets stuck. The
  second lapses once they're free.
- From 16:30 a porter finishes the trail or the job that they're on, and then camps unless they have
  the lantern, or can still pick it up. Whoever is still waiting for help stays the night, lantern
  or not. The clock doesn't turn over at midnight, so a very late arrival is at 24:10.
- The notebook stops saying that a choice was no longer possible if the porter makes it later on.
- In a crowd, your porter stands nearest to the place's sign, after anyone who's stuck there.
- C, like the numbers, waits for the question.
- The warden's second change gives the time and the old choice of the day that his first one makes.
- The warden's note is in minutes even past an hour, and he signs it on a line of its own. It uses a
  handwriting font if the device has one that's easy to read, and otherwise plain gray letters.
- An open tab that finds a save which it can't read goes to the first screen, as a new one would.
- If a tab's own save fails and another tab then saves, the first plays on unsaved until it's
  reloaded, and says so. "Start a new story" there erases only its own story.

## The code

It's all in site/src.

| Files | What they have |
|-|-|
| mountain, porters, equipment, choices, clock | The world |
| temperament, memory, turning_down | How an earlier porter decides, and one who carries on |
| scene, cues, options, effects, meetings | One moment, whose turn it is, what they can do, and what that does |
| day, accounts, story | The log, the five accounts, and the player's progress |
| tally, warden, advice | How good a day is, the search for a better one, and the story that comes of it |
| possibilities, consequences, continuity | For proofs: what can be done, what it has to do, and what makes a log whole |
| progress, repeats | Proofs that a day ends, and that nothing is chosen twice |
| courses, retelling | Proofs that the day comes out the same from the choices that were made |
| wording, narration, voices, news, counsel | The words |
| slow_clock | How slow Anselm's clock is, and the warden's note about it |
| geography, staging | Where things stand in the picture |
| game, hotkeys | The page's state |
| app and the rest | The views |

The page uses Stet's look, icons, dialog, tooltips and shortcuts. It leaves out tabs, because the
accounts are meant to be compared side by side; toasts, because news has to stay in view while you
decide; zoomable, because the whole mountain should always be in sight; and data_table, because
the page has no table.
