# The Sofa on the Mountain

Five porters carry a sofa, a clock, a stove, a mirror and a bathtub to an alpine hut on the same
morning, and you live their climbs one after another. Whoever you have already been is still on the
trail, repeating your choices, until you help them, borrow from them or get in their way. Then they
improvise from the temperament that you showed. At the end, the hut's guest book has five accounts
of the one day.

Click an option, or press its number. U takes a choice back, and S skips a walk. The aim is to get
all five loads up without a dent, which can be done. From the guest book you can live any climb
again while the other four repeat theirs. The story is saved in your browser.

    stet run --watch    # serves the page, and prints its address
    stet test           # runs the tests
    stet prove          # proves the claims
    stet release        # writes the site to site/dist

It's written in Stet, whose pages are experimental. It has only been tried in Chromium.

## The rules that it keeps

Only your choices are stored. After each one, the whole day is told again from dawn into one log,
and the map, the cards and the guest book are all read from that.

**An earlier porter repeats each recorded choice whenever it's still possible, and otherwise takes
the option closest to their past conduct.**

- Proved: every choice in the log was on offer at that moment. If anything that you chose for that
  porter at that place was on offer, it's one of those. If not, no other option was closer to their
  temperament. Nothing is improvised for the porter whom you're playing, and choosing or undoing
  never changes another porter's record.
- Only tested: which options are on offer and what they do, whose turn it is, and how a temperament
  and its distance from an option are worked out.

**Each piece of equipment has one holder at a time.**

- Proved: each piece is with exactly one porter or at exactly one place. Nobody is offered a piece
  to take, use or lend that's in someone else's hands or lying somewhere else, or to borrow from
  anyone but its holder.
- Only tested, on random days: that a piece then goes where the choice says, and never moves
  otherwise. The same test covers earning a piece by a favor, and leaving one behind.

**All five accounts agree on when and where people met.**

- Proved: if one account has a meeting, the other porter's has it at the same time and place. No
  meeting in the log is left out of either, and both porters really were there.
- Only tested, on random days: that the log has a meeting whenever two porters were at a place
  together, and that the sentences in the book give the same time and place.

It's also proved that every trail goes up, and that none is a dead end. The proofs are about calls
that return: that every day comes to an end is only tested. So is all that the page draws and says.

## What the brief left open

- A porter whom you haven't lived yet isn't on the mountain. They set out between 7:20 and 8:40,
  and not in the order that you live them, so a later climb can get ahead of an earlier one.
- A choice is remembered by its place, and not its time. Helping Berta in the Gully is repeated
  whenever she needs help there. Meeting her anywhere else is new, and is improvised.
- Temperament has two traits, careful to bold and selfish to kind. Each is the average of your
  choices that showed it, over the whole climb. Improvised choices don't count. A tie goes to the
  option that's listed first.
- A loan is never refused. It's only offered for a piece that the taker could still use, and a piece
  passes between porters just once at a place. Nobody blocks a porter who has helped them.
- At a meeting the newcomer acts first. A porter who's busy or stuck gets a say only if the other is
  still there afterward. A climb ends at the hut's door, so there are no meetings inside.
- From 16:30 a porter finishes the trail or the job that they're on, and then camps unless they have
  the lantern. Whoever is still waiting for help stays the night, lantern or not.

## The code

It's all in site/src.

| Files | What they have |
|-|-|
| mountain, porters, equipment, choices, clock | The world |
| temperament, memory | How an earlier porter decides |
| scene, cues, options, effects, meetings | One moment, whose turn it is, what they can do, and what that does |
| day, accounts, story | The log, the five accounts, and the player's progress |
| wording, narration, voices, news | The words |
| geography, staging | Where things stand in the picture |
| game, hotkeys | The page's state |
| app and the rest | The views |

The page uses Stet's look, icons, dialog, tooltips and shortcuts. It leaves out tabs, because the
accounts are meant to be compared side by side; toasts, because news has to stay in view while you
decide; zoomable, because the whole mountain should always be in sight; and data_table, because
the page has no table.
