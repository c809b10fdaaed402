# The Sofa on the Mountain

This is a game about meeting your own earlier choices. Five porters carry a sofa, a clock, a stove,
a mirror and a bathtub to an alpine hut on the same morning, and you live their climbs one after
another. Whoever you have already been is still on the trail, repeating your choices, until you help
them, borrow from them or get in their way. Then they improvise from the temperament that you
showed. At the end, the hut's guest book has five accounts of the one day. The aim is to get all
five loads up without a dent, which can be done.

## How to play

Run `stet run --watch`, and open the address that it prints. The game is written in Stet, whose
pages are experimental, and it has only been tried in Chromium.

Click an option, or press its number. U takes a choice back, and S skips a walk. Try this first:

1. Click "Pick up the sofa". As Berta, choose "Take the rope", "Take the ferry and send it back",
   "Catch the goat", "Make for the Gully", "Try it anyway" and "Wait for help". Nobody comes, and
   the evening says "Berta spent the night in the Gully."
2. Click "Wake up as Anselm". Choose "Take nothing", "Make for the Footbridge", "Take it at a run",
   "Make for the Dairy", "Greet Berta", "Sit for a while" and "Make for the Gully". At 11:20 you
   find Berta wedged there, just as you left her.
3. Choose "Help Berta through". You never lived the rest of her climb, so she improvises it, and the
   notebook under your options tells you what she does.
4. Choose "Go straight through", "Make for the Chapel", "Greet Berta", "Press on", "Make for the
   Ridge", "Use the rope", "Keep the rope" and "Make for the Hut". Now the evening says "Berta
   reached the hut at 17:20 without a dent."

After the fifth climb, you can live any of them again from the guest book, or ask the hut's warden
what to change.

## The rules

These words are used below, and in the code.

- A **halt** is a porter's one stop at the Station, the Dairy or the Chapel, where they can take
  equipment, do a favor, sit down or press on.
- A **crossing** is their way past an obstacle, such as the Gully. An awkward load costs time or a
  dent, and a hopeless one gets stuck, unless they have help or the right tool.
- A **route** is the trail or ferry by which they leave a place.
- A **gesture** is something that one porter does to another, such as greeting, helping, lending or
  blocking. A **say** is a turn to make one.
- A porter's **record** is the list of choices that you made for them. Your **story** is all the
  records.
- To **go back** is to live a climb again from partway up, and to **carry on** is to let its porter
  finish it for you. You **turn down** an old choice by answering otherwise when carrying on would
  have repeated it.

### What must always hold

1. An earlier porter repeats each recorded choice whenever it's still possible, and otherwise
   improvises by taking the option that's closest to their temperament.
2. Each piece of equipment has one holder at a time.
3. All five accounts agree on when and where people met.
4. Going back changes nothing that happened before that moment. Carrying on gives the same day
   again if you do it at once, or after you've only answered as it would have.
5. Carrying on never repeats from the old record a choice that you've turned down at that place.
6. Choosing, undoing, going back, carrying on and "Show me" never change another porter's record, or
   lose the old climb before you open the guest book.
7. The warden's promise comes true. "Show me" ends in just the day that he described, and that day
   beats the old one.
8. The notebook never says that something didn't come up when the record answers it.
9. Hints, the notebook's reasons, pictures and Anselm's slow clock change nothing that happens on
   the mountain, and nothing in a saved story.
10. On a day when the clock has no dent, the guest book has true times throughout, and no note.
11. No button erases a story that you haven't seen.

### The day and the night

- A porter whom you haven't lived yet isn't on the mountain. They set out between 7:20 and 8:40, and
  not in the order that you live them, so a later climb can get ahead of an earlier one.
- From 16:30, a porter finishes the trail or the job that they're on, and then camps unless they
  hold the lantern. Whoever is still waiting for help stays the night, lantern or not.
- It's never too late to pick up the lantern. While it lies at the Chapel, any porter who's there
  and hasn't had their halt gets their says and their halt as by daylight.
- The clock doesn't turn over at midnight, so a very late arrival is at 24:10.

### Meetings

- At each place, a porter has one say with each other porter, and a second for as long as that one
  is stuck. A climb ends at the hut's door, so there are no meetings inside.
- The newcomer acts first, if both are free. Of two who came in the same minute, it's the one whom
  you lived first. A porter who's busy or stuck gets a say only if the other is still there
  afterward.
- A loan is never refused. It's only offered for a piece that the taker could still use, and a piece
  passes between porters just once at a place. Nobody blocks a porter who has helped them.
- Leaving a stuck porter is just as selfish as edging around one. If they're stuck for the night and
  past helping, the first option is to wish them good night, which both accounts tell of. It leans
  neither way, ends your say with them, and takes 10 minutes if they're in your way and otherwise
  none.

### Repeating and improvising

- A choice is remembered by its place, and not its time. Helping Berta in the Gully is repeated if
  she needs help there while the porter is free, but meeting her anywhere else is new. Of the
  recorded choices that are on offer at once, the earliest is made.
- A recorded gesture is made even if its chance comes after the porter's say. This is a **late
  gesture**. Whenever they're about to halt, cross or choose a route, any gesture recorded for them
  at that place is on offer too, if they haven't made it and a say would offer it now. Nobody
  improvises in this extra chance, you get no extra question, and a porter who's busy or camped
  doesn't get it.
- Temperament has two traits, careful to bold and selfish to kind. Each is the average of your
  choices that showed it over the whole climb, rounded toward neutral. Improvised choices don't
  count. Closeness is the straight distance over both traits, and a tie goes to the option that's
  listed first.
- An improviser doesn't look ahead. A kind one may lend away the lantern, or lend or leave a tool
  that a recorded choice needs, and suffer for it.
- The notebook gives a true reason for improvising. It says "this never came up" if the record has
  no answer to that question at that place, where every gesture toward one porter answers the same
  question. It says that a recorded answer "was no longer possible" unless the porter makes it there
  after all, even later on. Otherwise it says just "Improvised."

### Hints

- An option's hint warns you if its length takes you to 16:30 or later, outside the hut and without
  the lantern, unless it leaves you beside the lantern at the Chapel with your halt still to come.
  It says "Without the lantern, you'll spend the night here.", or for a route "…the night on the
  Glacier." This replaces the hint of a route or of sitting down, and follows any other, but "Wait
  for help" keeps its own hints. It doesn't foresee that someone may hold you up, help you or take
  the lantern first.
- A loan's hint says if the borrower's record would waste the tool, by crossing without it or by
  taking another route from a fork that they haven't yet left: "Would help the sofa on the Ridge,
  but as Berta you chose “Try it anyway”." Each place where the tool helps then gets its own
  sentence, from the lowest up. It doesn't foresee what they'll improvise, whether they'll get that
  far, or that a recorded choice such as the ferry will no longer be possible.

### Living a climb again

- A relived climb is headed "Living it again", and the other four porters repeat theirs. If you live
  it from dawn, the day first runs backward.
- You can instead go back to any place where the porter made a choice. "Go back to here" sets
  the clock at once to their first choice there, and asks it half a second later. The new climb
  starts with their earlier choices as the book told them. Improvised ones become yours, so they
  lose their italics and count toward temperament, and recorded ones that weren't made are dropped.
- At any question of a relived climb, but not of a first one, "Carry on as before" or C has the
  porter finish as an earlier porter would with the old climb's record and temperament, late
  gestures included. Each choice is added as yours, and Undo takes them back one by one. Like the
  numbers, C waits for the question.
- A choice that you turn down counts as missing from the record at that place, both for carrying on
  and for what your later answers turn down. Other recorded choices stand, even those that were on
  offer beside it, and so does the same choice at another place.
- If that old choice is a late gesture, it isn't among your options, so any answer turns it down.
  Carrying on from that question still makes it.
- A choice that's turned down still counts toward temperament. If a later question offers it, the
  porter may improvise it, and you may choose it.
- Undoing your answer undoes the turning down. A reload or another tab makes no difference.

### The warden

- He gives advice unless the day is perfect. Asking changes no choice, and his advice disappears
  when the story changes. He answers within three seconds on an ordinary computer, though a slow
  phone may take longer. The page stands still while he thinks.
- One day beats another by more loads delivered, then by more delivered without a dent, and then by
  fewer dents on all five loads.
- He tries replacing each choice of the day with each other option that you'd be offered then, and
  has the porter carry on. His changes turn choices down just as yours do, so the porter may still
  improvise one that he replaced. He advises the best change. Ties go to the porter who's first in
  the book, then to their earliest choice, and then to the option that's listed first.
- Only if no single change beats today does he try two in one climb, the second at any later choice
  of the day that the first one makes. Ties go by the first change, and then the second. If none of
  those beats today either, he says that he can't see a way.
- He names the porter, and each change's place, time, old choice and new. A second change has the
  time and the old choice of that new day. He promises how many loads will be delivered and how many
  without a dent, and names everyone whose delivery or dents would change, even if their load stays
  on the mountain.
- "Show me" relives that climb with the changes, carries on, and plays the day from the first
  change. You can still undo, or keep the old climb.

### Anselm's slow clock

- Each dent in the clock loses 15 minutes, at once and for the rest of the day, whoever made it.
  Dents in the other loads do nothing to it.
- Anselm's headings in the guest book go by that clock as it stood when he arrived, so a dent
  doesn't change the heading of the place where it was made, even in the same minute. Everything
  else keeps true time, including his meetings. So under "10:55 · Gully" he may write "At 11:10 in
  the Gully I found Berta".
- He never notices, even in his opening and closing lines. Under the last, the warden adds in pencil
  "This clock ended the day 30 minutes slow.", and signs on a line of its own. The note counts every
  dent, even if Anselm spent the night out, and is in minutes even past an hour. It uses a
  handwriting font if the device has one that's easy to read, and otherwise plain gray letters.

### The pictures

- Every sign is drawn in front of the porters, so one who passes it is partly hidden for a while.
- Everyone at a place is wholly in the picture with their load, on the map and in the picture of a
  meeting, in any window from 360 wide. In a crowd, your porter stands nearest to the place's sign,
  after anyone who's stuck there.

### Saving

- The story is saved in your browser, and its tabs share it. A button only acts on the story that
  was on show when you pressed it. If anything else has been saved since, even something unreadable,
  it only brings that tab up to date.
- "Start a new story" always asks first, and "Keep the old climb instead" asks if the new climb has
  a choice in it. Declining changes nothing.
- When a save can't be read, even an open tab goes to the first screen, which says so, and that
  beginning will replace it. The save stays untouched until you begin from a screen that says so.
- If a tab's own save fails and another tab then saves, the first plays on unsaved until it's
  reloaded, and says so. "Start a new story" there erases only its own story.
- A story that was saved under earlier rules opens with every recorded choice, but may tell a
  different day. In mid-climb, you're asked the first question that your choices no longer answer,
  and Undo takes back the last one that you recorded, whether or not it's still made. Carrying on
  drops the recorded choices that haven't been made, as going back does.

## What's proved, and what's only tested

The numbered rules are those that [must always hold](#what-must-always-hold). The proofs cover any
stored choices, but stop short of the screen: what the page shows, its buttons, saving and the
wording are only tested, unless they're listed here. Nor do they cover a day in which memory runs
out or a sum overflows. `stet prove` lists the functions that it assumes will return.

These are proved:

- The day starts at dawn and runs forward, and each deed was possible and done in its turn. Nobody
  moves, gets stuck, gets free or takes a dent except by a deed, and porters camp just when the
  rules say. Telling the day never hangs or crashes, and ends when everyone is in the hut or a camp,
  or at a question that has options. Every trail goes up, and none is a dead end.
- Rule 1 holds, with late gestures, the order of repeating, the sums of temperament and which way
  each choice leans. A porter is offered just what possibilities.stet allows, and never makes a
  choice twice at one place.
- A porter who was only ever kind doesn't pick a selfish option over a kind one, and one who was
  only ever careful doesn't dent their load when they could inch along or wait. Every meeting has an
  option that isn't selfish.
- Nothing is improvised for your porter unless you carry on. Choosing and undoing add or remove just
  one choice, and the next climb can begin just when this one is over.
- Rule 2 holds. A piece starts at its home, and only moves as a choice says, at the place where it
  is, by the porter who gets it or gives it up.
- Rule 3 holds. Porters who are at a place together, and only those, each have a sentence that
  starts with that place and the true time when the later one arrived.
- Rules 4, 5 and 6 hold. Going back, carrying on and turning down do to the day and the record just
  what's described above.
- Rule 8 holds, and "this never came up" is said whenever it's the reason. A choice that's called no
  longer possible is one that you gave that porter there, and that they haven't made.
- Rule 10 holds. The headings are just the porter's arrivals, as slow as the clock then was and
  never slower than the note says, and the note is right.
- One day beats another just as described.

Rule 7 is checked each time that the warden is asked, and his promise is read from the very story
that "Show me" saves. The compiler checks that every write to the save goes through one function.

These are only tested:

- Examples cover how long each choice takes and how far it leans, the order of options, and who goes
  first within a minute. They also cover the facts that decide what's possible: how each load fits
  each obstacle, which tool helps, whether the ferry is in, who's stuck, who has helped whom, and
  who still has a say.
- Rules 9 and 11 are tested by examples too, as is that everything but Anselm's headings keeps true
  time.
- Random days check that no sum overflows, that a choice never changes what has already happened,
  and that your porter makes all of your choices. They check that going back finds the first choice
  at a place, that meetings then come in the same order, and that Undo goes back a choice at a time.
- They also check the book: that a stay lasts from arriving to setting off, that each meeting is
  told once, with the right name, written time and heading, that headings come once each and in
  order, and that writing it doesn't crash.
- Every option but a wait for help is played out on random days to check its warning, and so is
  every loan of a tool to check its hint. The crampons are never called "it".
- On 25 stories, a slow model that plays every change by hand checks that the warden's advice is the
  best, ties included, that "Show me" makes just those changes, and that he misses no way.
- `test/warden_in_time.py` times him on the hardest story that a search found, with nearly 7,000
  pairs of changes. It takes about a second, and up to 6 on a processor that's four times slower.
- In Chromium, a crowd of five is measured at every place outside the hut, in six sizes of window.

## The code

    stet test                 # runs the tests
    stet prove                # proves the claims
    stet release              # writes the site to site/dist
    slow/plant_mistakes.py    # plants 80 mistakes in a copy, and expects each to be caught

The last is slow, so run it by hand after changing the rules or their checks.

Only the story is stored. After each choice, the whole day is told again from dawn into one log, and
the map, the cards and the guest book are all read from that. The code is in site/src, where a
module's tests and styles have its name.

| Files | What they have |
|-|-|
| mountain, porters, equipment, choices, clock | The world |
| scene, cues, options, effects, meetings | One moment, whose turn it is, what they can do, and what that does |
| records, temperament, memory, turns | The player's choices, and how a porter decides from them |
| log, day, accounts | The log, telling it from dawn, and the five accounts |
| story, carrying_on, turning_down | The player's progress, and finishing a relived climb |
| tally, warden_search, warden_advice | How good a day is, the search for a better one, and the story that comes of it |
| possibilities, consequences, continuity | For proofs: what can be done, what it has to do, and what makes a log whole |
| progress, repeats | Proofs that a day ends, and that nothing is chosen twice |
| courses, retelling | Proofs that the day comes out the same from the choices that were made |
| wording, narration, voices, news, warden_wording | The words of the questions, the accounts, the notebook and the warden |
| hints | The hint under each option |
| slow_clock | How slow Anselm's clock is, and the warden's note about it |
| geography, measures, staging | Where things are in the picture, how large a porter is, and where each one stands |
| game, hotkeys | The page's state, and its keys |
| app, welcome, climb, notebook, evening, roster, erasing | The first screen, a climb, and the buttons that ask first |
| hut, parlor, guest_book, warden_panel, replay, chart | The last screen |
| map, figure, faces, furniture, landmarks, scenery, sky | The drawings |
| playing.tests, browsing.tests | How a test writes and plays a story, and how it clicks and reads the page |
| stories.tests, crowds.tests | The stories that tests share |

The page uses Stet's look, icons, dialog, tooltips and shortcuts. It leaves out tabs, because the
accounts are meant to be compared side by side; toasts, because news has to stay in view while you
decide; zoomable, because the whole mountain should always be in sight; and data_table, because
the page has no table.
