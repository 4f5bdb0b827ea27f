# Mother Duck Stops Traffic

A game on a 2D canvas. The traffic never leaves a gap wide enough for nine ducklings, so their mother
makes one. She flaps at a driver, one tap of the brakes grows into a jam, and she leads the brood
through the gaps that ripple back along the lanes. At the end, a chart shows the waves she caused.

It's written in Stet, whose pages are experimental. It has been tried only in Chromium.

    stet run --watch    # serves it at http://127.0.0.1:8080 (needs Node 22.15 or later)
    stet test           # most page tests need Chromium
    stet prove
    stet release        # writes the site to site/dist

## Playing

| To | Use |
|-|-|
| Waddle | The arrow keys or WASD, or tap or drag where to go |
| Flap | Space, or the Flap button |
| Big flap | F, or the Big flap button |
| Pause, start over, mute | Escape, R, M |

- WASD means the keys in those places on any layout. F, R and M go by their letters, and work only
  during play. If one of them is in the place of a walking key, it only walks.
- A double click or tap that begins or resumes play, or that opens "Give up your walk?", does just what
  one does. A press is part of the first if it comes within half a second and 48 pixels of it. Keys, and
  presses elsewhere, work at once.
- The menu opens at its top at any size, with Start in view, and Enter presses Start. On a phone, a
  walk that's waiting comes before the five roads.
- Losing the focus pauses the game. The browser's Back may not.
- An eye marks the driver whom a flap would catch. That's someone who can see her, in the nearest
  lane that's still flowing. If they lose sight of her just then, she flaps on for a moment. She has
  breath for three flaps, and it comes back only on grass.
- A big flap catches a driver in every lane ahead of her that's still flowing, as far as the next
  grass. Each is the nearest who is coming toward her, is at least 7 m away and can see her. They brake
  in the same tick, as for an ordinary flap, and the chart marks it in each one's lane.
  - It takes the breath of two flaps and counts as two, even if it stops nobody. With less breath, or
    whenever she couldn't flap, it does nothing and its button is dimmed. Holding F gives only one.
  - It never reaches a driver who can't see her, so it's weaker in fog and behind trucks. A lane where
    nobody can see her flows on.
  - If nobody sees it, she flaps on for a moment. Once anybody has, it's over. It gets no second try at
    a lane that it missed, even one whose driver lost sight of her just then.
  - The eye and the tips are about the ordinary flap alone.
- Green marks where the next driver could stop in time. It's a guide, since a car may still cut in.
- A vehicle that comes too near is a close call, and so is the horn of a driver who has waited too
  long. Either sends the whole brood back to the last grass that they all reached, even ducks who
  were already over. That's the near bank again once they have all walked back to it.
- While they fly back, the vehicle that caused it is ringed, and the tip says whether it came too
  near or sounded its horn. A click, tap or drag that begins then leads her nowhere, even if it's
  still held when they land.
- On the pedals, a driver minds only the vehicle ahead. To change lanes, they may look at the next
  lanes too, and between two lanes they brake for the vehicle ahead in each.
- On any grass, the middle strip too, there's no "Go!" while she's more than 1.2 m from the next lane.
  The tip is to step up instead, on walks as well. "Go!" is no promise, since a gap can still close.
- On the middle strip, the tip is to step up until she's 60 cm onto it, where the brood can follow. Only
  then is it to walk along the grass.
- Vans and trucks hide her flap from the lanes beyond, and a truck's driver can't see a duckling just
  in front of the bumper. Fog and night shorten everyone's sight.
- Each of the five roads has three stars: for arriving, for no close calls, and for keeping to its par
  of flaps. A road always begins with the same traffic, and your best is kept in the browser.
- The chart and its figures run on for 15 seconds after the ducks arrive, since the waves do.
  "Longest queue" is the most vehicles that stood still in one lane at once, even if some between
  them were moving.

## The long walk

A walk is nine roads in a row, ending at the lake. The menu offers today's, whose number is the
player's local date, such as 20270108. Any whole number from 1 to 99999999 can be typed instead, in
plain digits. The number alone settles each road's layout, weather and starting traffic.

| Road | 1, 2 | 3, 4 | 5 | 6 | 7 | 8 | 9 |
|-|-|-|-|-|-|-|-|
| Lanes (a plus is the middle strip) | 2 | 3 | 2+2 | 2+3 or 3+2 | 4 | 2+3 or 3+2 | 3+3 |

- Roads 1 and 2 are clear, with cars and vans. Trucks join from road 3, and taxis from road 5. From
  road 3 the weather is clear, fog or night, never the same as on the road before. So road 3 is never
  clear. Road 7 has no fog. Par is one flap a lane.
- The brood sets out with three feathers. Each close call costs one, and a three-star crossing earns
  one, up to five.
- Since a close call costs so much, the tips are more careful than on the five roads. They have her
  get her breath back before she sets out, wait for a driver who has room to stop, and flap a lane
  ahead.
- The walk ends when road 9 is crossed, or when the last feather goes. Then the clock stops, and the
  brood flies back, lands and sleeps. Start over does nothing once a walk has ended.
- A result is the roads crossed, and the time spent on those roads. More roads is better, and then
  less time. The best for each number is kept as each road is crossed, so a walk that's given up
  counts too, and one that crossed no road leaves no best. The menu shows it for today's number, the one
  that's typed and the unfinished walk's. A walk leaves the five roads' records alone.
- One unfinished walk is kept in the browser, for any later day. Starting another asks first, even
  with the same number. A saved walk that can't be read is dropped, and all the records are kept.
- After Start over, the menu or a reload, the brood is on the near bank of the first uncrossed road,
  with its starting traffic. The feathers are kept, and so are that road's flaps, close calls and
  time, to within a second. The chart shows only the latest try, by the road's clock.
- If a walk goes on in a second tab, the first tab can't play its older copy, and goes to the menu.
- A browser that's out of room says that it couldn't save, and one that's killed may lose its last
  minute of saves. The walk then continues from the last save that it has. So a save that the browser
  loses or refuses may bring back a feather, or a walk that has ended.

## The rules that it keeps

These are **proved**, for the five roads and every road of every walk, with any traffic and any moves.
The proofs are about the rules, tick by tick, and say nothing of a tick that panics. They leave out two
things, which are only tested:

- The page: how a key or a click becomes a move, what's drawn, and when the game is saved.
- That a road's traffic follows its description, so that fog and night shorten the drivers' sight, and
  the kinds of vehicle are the ones listed.

The ducks:

- **No duck is ever hurt.** Each is more than 25 cm from every vehicle, or else at its full flying height,
  which the game takes to be above them all. It always has time to climb that high, however a driver
  speeds up or swerves.
- **A crossing counts only when the whole brood has arrived,** and as soon as it has: the mother and
  all nine ducklings are on their feet beyond the last lane. They then stay there, and the score
  stands still.
- **Any close call sends them fluttering back,** to the last grass that they had all reached. They can't
  walk on or arrive until all ten have landed there. That they do land is only tested.
- **While they walk, a horn or a vehicle that comes too near is one close call,** and nothing else is. A
  vehicle that did so is blamed until they land. One that's about to reach a duck always counts as too
  near, but it's only tested that one well short of them doesn't.

The traffic:

- **Drivers react only to the vehicle ahead and to ducks they can see.** Nothing else outside the vehicle
  affects its speed or its horn, except that a driver between two lanes may mind the vehicle ahead in
  each. They choose a lane from the ducks in sight and the traffic on their carriageway.
- **Drivers see only real ducks that are on their feet,** where they really are, and none behind the
  bumper or beyond the limit of their sight. They always see one in their own lane from 3.2 m out to that
  limit, unless a vehicle on their carriageway is in between or alongside. They see no duck that the game
  finds to be hidden, but working out which are hidden is only tested.
- **A driver slows for a duck that they see in their way,** once it's as near as they can stop. That they
  stop in time is only tested. They lose patience only while they stand and see one in their way.
- **A car changes lanes only when there's room.** When it starts to, it's at least 1.2 m clear of
  every vehicle in the new lane, even one that's leaving but still in the way, and would be if both
  braked firmly to a stop. No duck that the driver can see is within 1.5 m of that lane's middle. It
  only ever moves sideways toward its lane.
- **No two vehicles on a carriageway overlap,** and none strays off its side, or comes or goes except at
  the ends. The proof rests on an instant stop as a last resort. Tests of random play check that nobody
  needs it.

Flaps and the score:

- **A flap startles only a driver who sees it,** and whom it's aimed at. Whom she aims at, and that a flap
  does startle anyone, are only tested.
- **A big flap startles at most one driver in a lane, and none beyond the next grass** or in a lane that
  she's 25 cm or more into. All whom it startles see it in the same tick.
- **A big flap costs exactly two flaps, in breath and on the score,** and one that's refused costs
  nothing. It's refused only if she's short of breath, is flying back or has arrived, is still in a flap
  that nobody has seen, or is on a walk that has ended. She never spends breath that she hasn't got.
- **The score counts every flap and every tick** until the brood arrives. It starts at nothing, or on a
  walk at what earlier tries at that road ran up.
- **A crossing earns a star** for arriving, one for no close calls, and one for keeping to par.
- **Each of the five roads keeps its most stars and its quickest time,** which may come from different
  crossings. Adding a crossing never loses a record, makes it worse, or makes one up.

The tips:

- **On the grass, there's no "Go!" from more than 1.2 m back,** and no "Walk along the grass" unless she's
  on the middle strip, 60 cm or more in. That the tip is then to step up, that those two do come, and that
  60 cm is enough for the brood, are only tested.

The long walk:

- **A walk's roads and their starting traffic depend on its number alone.** The nine are laid out
  with the lanes, weather, kinds of vehicle and par that are given above.
- **Every close call costs exactly one feather, and only a three-star crossing earns one,** up to five.
  No flap or tick changes a walk that has ended, and none of its roads can be begun.
- **Starting over keeps the walk's feathers, its crossed roads and this road's score.** So does a save,
  apart from less than a second of this road's time, and it reads back the same. The save of a walk that
  has ended has nothing to continue.
- **A walk's result is its crossed roads and their time.** It has a line for each road played, with no
  stars for one that wasn't crossed.
- **Each number keeps its best result,** once a road has been crossed. Adding a result never loses a best,
  makes it worse, or makes one up.

These are **only tested**. Where one is tested on each of the five roads, it's tested in the same way
on each of the 18 kinds of road that a walk can have. That's a sample of the walks' traffic.

- Left alone, the traffic leaves no gap, and the brood can't just walk over.
- The next driver stops in time for a duckling that stands on the green, even in fog.
- One tap grows into a jam that travels backward, and lane changes open holes in the next lane.
- Cars do change lanes, and a driver between two lanes does mind the vehicle ahead in each.
- An ordinary flap startles no more than one driver, and counts as noticed only if it does.
- A flap is aimed at the nearest driver in its lane who has a clear view, past the vans and trucks on
  both carriageways. A big flap does that in each flowing lane up to the next grass, and leaves the
  other lanes alone.
- A game with no big flap plays as it did before there was one. Forty seconds of each road are compared
  with a fingerprint from that release, which covers every tick.
- A scripted player who takes the tips a fifth of a second late gets over every road. So does one who
  keeps to the edge of the next lane without being told. Each is tried from ten starting moments, and
  has two minutes. The first also gets over generated roads of other walks, in five minutes, and to
  the lake on four whole walks.
  - The tips are no promise. In a trial of 1,000 days' walks, that player needed over two minutes on
    5 of the 9,000 roads, all in fog, and would have run out of feathers on about one walk in 15.
- Wherever she stops on the middle strip, the tips bring all nine onto it within ten seconds, whichever
  way she walks. On a walk, a car may come too near one that's still on the road first.
- Every star can be earned, by a player like that second one who is never late and picks their moment.
  That's also tried on generated roads of other walks.
- Different walks begin with different traffic, and a number's roads are the same as in this release.
- A walk leaves the five roads' records alone. Start over, the menu, a reload and a second tab bring
  back no feather and no walk that has ended, and a damaged save takes no records with it.
- The page itself: keys, pointer and touch, pausing, saving, and the score, buttons, hints, rings,
  strip, chart and last screen that it draws. The report is compared with a replay of the same moves on the rules, on Mill Lane.
  The chart is also compared in all four lanes of Marsh Causeway, at a sample of its pixels, after a
  crossing that's long enough to be thinned.
- A double click or tap leaves the page as one does, on each button that begins or resumes play. No press
  that begins during a flight leads her, and every page test checks that she has nowhere to walk to then.
- The menu opens at its top, at sizes on both sides of each change in its layout.

Nothing checks how the sounds sound. The confetti, the sleeping ducks and a big flap's leap were only
looked at. The difficulty was tuned with a scripted player who makes no big flaps, and not with people.

## The code

- `site/src/rules/` is the game, in whole millimeters and ticks, with no vars or views. Start at
  `crossing.stet`. `road`, `driver`, `sight` and `lane_change` are the traffic, `brood` is the ducks,
  and `journal` is the chart's data. `highway_code` states the drivers' rules for the claims.
  `route` lays out a long walk, `walk` has its feathers, and `results` its results.
- `site/src/draw/` paints the canvases. `scene.stet` puts the picture together.
- `site/src/game.stet` holds the state and runs the clock, and `saved_walks.stet` keeps the walks.
  `second_press.stet` drops the rest of a double click. The files beside them are the views.

It uses Stet's look, icons, dialog, tabs and shortcuts, and extra/data_table for a walk's roads. The
walking keys don't go through shortcuts, which reports presses and not keys that are held. Giving up a
walk is asked in an AlertDialog and not by `dialog.confirm`, which can't be told to ignore a key that's
still held. extra/gestures is left out because it turns a pointer into pans and zooms, and here a
pointer is a place to walk to.
