# Mother Duck Stops Traffic

This is a game on a 2D canvas. The traffic never leaves a gap wide enough for nine ducklings, so their
mother makes one. She flaps at a driver, one tap of the brakes grows into a jam, and she leads the brood
through the gaps that ripple back along the lanes. At the end, a chart shows the waves she caused. You
can cross five roads one at a time, or take a long walk over nine.

It's written in Stet, whose pages are experimental, and it has been tried only in Chromium.

    stet run --watch    # serves it at http://127.0.0.1:8080 (needs Node 22.15 or later)
    stet test           # most page tests need Chromium
    stet prove
    stet release        # writes the site to site/dist

## A first crossing

Use a window that's wider than it is tall, so that the road is above the ducks. The tip at the bottom
always says what to do next. Gaps close quickly, so act on it at once.

1. Press **Enter** to start Mill Lane. An eye marks a driver, and the tip says "A driver can see you.
   Flap!"
2. Press **Space**. The driver brakes, and the tip says "That lane is braking. Find a green gap."
3. Wait for "The next lane is green here. Go!", and hold **Up** to walk into the first lane.
4. When the tip says "Flap!" again, let go and press **Space** to stop the second lane.
5. At "Step up to the edge of the next lane", hold **Up** just until the tip changes.
6. At the next "Go!", hold **Up** and keep holding it. The tip says "On to the river, until all nine are
   over!", and then "All nine are across!"

Three seconds later, a report headed "All nine are home" shows your stars and the chart. If a car comes
too near on the way, the ducks fly back unhurt, and you can follow the tips again from there.

## The rules

The proved rules are marked, and [a later section](#what-is-proved-and-what-is-only-tested) gives the limits
of the proofs.

### Controls

| To | Use |
|-|-|
| Waddle | The arrow keys or WASD, or tap or drag where to go |
| Flap | Space, or the Flap button |
| Big flap | F, or the Big flap button |
| Pause, start over, mute | Escape, R, M |

### Crossing

- **Proved:** No duck is ever hurt. Each is more than 25 cm from every vehicle, or else at its full
  flying height, which the game takes to be above them all. It always has time to climb that high, however
  a driver speeds up or swerves.
- **Proved:** A crossing counts as soon as the mother and all nine ducklings are on their feet beyond the
  last lane, and no sooner. They then stay there.
- **Proved:** While they walk, a vehicle that comes too near is one close call, and so is the horn of a
  driver who has waited too long. Nothing else is. A vehicle that's about to reach a duck is always too near.
- **Proved:** A close call sends the whole brood flying back to the last grass that they all reached, even
  ducks who were already over. That's the near bank again once they have all walked back to it. They can't
  walk on or arrive until all ten have landed, and until then the vehicle that caused it is blamed.
- The vehicle that's blamed is ringed, and the tip says whether it came too near or sounded its horn.
- A click, tap or drag that begins during the flight leads her nowhere, even if it's still held when they
  land.

### Flaps

- An eye marks the driver whom an ordinary flap would catch. That's the nearest who can see her, in the
  nearest lane that's still flowing. If they lose sight of her just then, she flaps on for a moment.
- She has breath for three flaps, and it comes back only on grass.
- A big flap catches a driver in every flowing lane ahead of her. Each is the nearest who is coming toward
  her, is at least 7 m away and can see her, so it's weaker in fog and behind trucks. They brake as for an
  ordinary flap, and a lane where nobody can see her flows on.
- If nobody sees a big flap, she flaps on for a moment. Once anybody has, it's over. It gets no second try
  at a lane that it missed, even one whose driver lost sight of her just then.
- **Proved:** A flap startles only a driver who sees it, and whom it's aimed at. A big one startles at most
  one in a lane, all in the same tick, and none beyond the next grass or in a lane that she's 25 cm or more
  into.
- **Proved:** A big flap costs exactly two flaps, in breath and on the score, even if it stops nobody. She
  never spends breath that she hasn't got.
- **Proved:** A big flap is refused only if she's short of breath, is flying back or has arrived, is still
  in a flap that nobody has seen, or is on a walk that has ended. It then costs nothing.
- Its button is dimmed whenever she can't make one, and holding F gives only one.

### Drivers

- **Proved:** Drivers react only to the vehicle ahead and to ducks they can see. Nothing else outside the
  vehicle affects its speed or its horn, except that a driver between two lanes may mind the vehicle ahead
  in each. They choose a lane from the ducks in sight and the traffic on their carriageway.
- **Proved:** Drivers see only real ducks that are on their feet, where they really are. They see none
  behind the bumper, beyond the limit of their sight, or that the game finds to be hidden. They always see
  one in their own lane from 3.2 m out to that limit, unless a vehicle on their carriageway is in between
  or alongside.
- Vans and trucks hide her flap from the lanes beyond, and a truck's driver can't see a duckling just in
  front of the bumper. Fog and night shorten everyone's sight.
- **Proved:** A driver slows for a duck that they see in their way, once it's as near as they can stop.
  They lose patience only while they stand and see one in their way.
- **Proved:** A car changes lanes only when there's room. When it starts to, it's at least 1.2 m clear of
  every vehicle in the new lane, even one that's leaving but still in the way, and would be if both braked
  firmly to a stop. No duck that the driver can see is within 1.5 m of that lane's middle. It only ever
  moves sideways toward its lane.
- **Proved:** No two vehicles on a carriageway overlap, and none strays off its side, or comes or goes
  except at the ends. The proof rests on an instant stop as a last resort.

### The green and the tips

- Green marks where the next driver could stop in time. Neither it nor "Go!" is a promise, since a car may
  cut in or a gap may close.
- The tips never suggest a big flap.
- **Proved:** On any grass, the middle strip too, there's no "Go!" while she's more than 1.2 m from the next
  lane. There's no "Walk along the grass" unless she's 60 cm or more onto the middle strip.
- In both places the tip is to step up instead. From 60 cm in, the brood can follow her onto the strip.
- On a long walk a close call costs more, so the tips are more careful. They have her get her breath back
  before she sets out, wait for a driver who has room to stop, and flap a lane ahead.

### Stars, records and the chart

- **Proved:** The score counts every flap and every tick until the brood arrives, and then stands still. It
  starts at nothing, or on a walk at what earlier tries at that road ran up.
- **Proved:** A crossing earns a star for arriving, one for no close calls, and one for keeping to par.
- Par is one flap a lane, which is proved for a walk's roads.
- Each of the five roads always begins with the same traffic, and its record is kept in the browser.
- **Proved:** A road's record is its most stars and its quickest time, which may come from different
  crossings. Adding a crossing never loses a record, makes it worse, or makes one up.
- The chart marks a flap in the lane of each driver whom it caught. The chart and its figures run on for 15
  seconds after the ducks arrive, since the waves do. "Longest queue" is the most vehicles that stood still
  in one lane at once, even if some between them were moving.

### The long walk

A walk is nine roads in a row, ending at the lake. The menu offers today's, whose number is the player's
local date, such as 20270108. Any whole number from 1 to 99999999 can be typed instead, in plain digits.

| Road | 1, 2 | 3, 4 | 5 | 6 | 7 | 8 | 9 |
|-|-|-|-|-|-|-|-|
| Lanes (a plus is the middle strip) | 2 | 3 | 2+2 | 2+3 or 3+2 | 4 | 2+3 or 3+2 | 3+3 |

- **Proved:** The number alone settles each road's layout, weather and starting traffic, and the lanes are
  those in the table. Roads 1 and 2 are clear, with cars and vans. Trucks join from road 3, and taxis from
  road 5. From road 3 the weather is clear, fog or night, but never the same as on the road before, so road
  3 is never clear. Road 7 has no fog.
- **Proved:** The brood sets out with three feathers. Every close call costs exactly one, and only a
  three-star crossing earns one, up to five.
- **Proved:** The walk ends when road 9 is crossed, or when the last feather goes. After that no flap or
  tick changes it, and none of its roads can be begun.
- When the last feather goes, the clock stops, and the brood flies back, lands and sleeps. Start over does
  nothing once a walk has ended.
- **Proved:** A walk's result is the roads crossed, and the time spent on those. It has a line for each road
  played, with no stars for one that wasn't crossed.
- **Proved:** Each number keeps its best result, once a road has been crossed. More roads is better, and
  then less time. Adding a result never loses a best, makes it worse, or makes one up.
- The result is added as each road is crossed, so a walk that's given up counts too. The menu shows the best
  for today's number, the one that's typed and the unfinished walk's. A walk leaves the five roads' records
  alone.

### Leaving a walk and coming back

- One unfinished walk is kept in the browser, for any later day. Starting another asks first, even with the
  same number.
- After Start over, the menu or a reload, the brood is on the near bank of the first uncrossed road, with
  its starting traffic. The chart shows only the latest try, by the road's clock.
- **Proved:** Starting over keeps the feathers, the crossed roads, and this road's flaps, close calls and
  time. So does a save, apart from less than a second of that time, and it reads back the same. The save of
  a walk that has ended has nothing to continue.
- A saved walk that can't be read is dropped, and all the records are kept.
- If a walk goes on in a second tab, the first tab can't play its older copy, and goes to the menu.
- A browser that's out of room says that it couldn't save, and one that's killed may lose its last minute
  of saves. The walk then continues from the last save that it has, which may bring back a feather, or a
  walk that has ended.

### Keyboards, clicks and the menu

- WASD means the keys in those places on any layout. F, R and M go by their letters, and work only during
  play. If one of them is in the place of a walking key, it only walks.
- A double click or tap that begins or resumes play, or that opens "Give up your walk?", does just what one
  does. A press is part of the first if it comes within half a second and 48 pixels of it. Keys, and presses
  elsewhere, work at once.
- The menu opens at its top at any size, with Start in view, and Enter presses Start. On a phone, a walk
  that's waiting comes before the five roads.
- Losing the focus pauses the game. The browser's Back may not.

## What is proved, and what is only tested

The proofs hold for the five roads and every road of every walk, with any traffic and any moves. They are
about the rules, tick by tick, and say nothing of a tick that panics. These things are only tested:

- The page turns keys, clicks and touches into moves, pauses, saves, and draws the game and its reports
  rightly. A report is compared with a replay on Mill Lane, and a sample of a long chart's pixels on Marsh
  Causeway.
- Start over, the menu, a reload and a second tab bring back no feather, and no walk that has ended.
- Double clicks, presses during a flight, the menu's opening and damaged saves follow the rules above.
- A road's traffic has the kinds of vehicle that are listed, and the sight that its weather gives.
- A flight does end, and a vehicle that's well short of the ducks isn't a close call.
- The game works out rightly which ducks are hidden, and whom a flap is aimed at.
- A flap does startle someone. An ordinary one startles at most one, and counts as noticed only if it does.
- A driver stops in time for a duckling on the green, even in fog, and nobody needs the instant stop in
  random play.
- Cars do change lanes, and a driver between two lanes does mind the vehicle ahead in each.
- The tips to go, to step up and to walk along the grass do come.

The tests also check that the game plays as it's meant to. What they try on all five roads, they also try on
the 18 kinds of road that a walk can have, in a sample of the walks' traffic.

- Left alone, the traffic leaves no gap, and the brood can't just walk over. One tap grows into a jam that
  travels backward, and lane changes open holes in the next lane.
- A scripted player who takes the tips a fifth of a second late gets over every road in two minutes, from
  ten starting moments. So does one who keeps to the next lane's edge without being told. The first also
  makes the first crossing above, gets over generated roads in five minutes, and finishes four whole walks.
  In a trial of 1,000 days' walks, that player needed over two minutes on 5 of the 9,000 roads, all in fog,
  and would have run out of feathers on about one walk in 15.
- Wherever she stops on the middle strip, the tips bring all nine onto it within ten seconds, whichever way
  she walks. On a walk, a car may come too near one that's still on the road first.
- Every star can be earned by a player who is never late and picks their moment, on generated roads too.
- The same moves give the same game. Forty seconds of each road, with no big flap, must match a fingerprint
  of every tick. Different walks begin with different traffic, and a number's roads never change.

Nothing checks how the sounds sound. The confetti, the sleeping ducks and a big flap's leap were only looked
at. The difficulty was tuned with a scripted player who makes no big flaps, and not with people.

## The code

- `site/src/rules/` is the game, in whole millimeters and ticks, with no vars or views. Start at `advance` in
  `crossing.stet`, which plays one tick.
  - `highway`, `road`, `driver`, `sight` and `lane_change` are the traffic, and `brood` is the ducks. `aim`
    picks whom a flap catches.
  - `coach` gives the tips, `gaps` finds the green, and `autopilot` walks the game behind the menu.
  - `level` has the five roads, `records` their records, and `journal` the chart's data.
  - `route` lays out a long walk, `walk` has its feathers, and `results` its results.
  - `crossing_spec` and `highway_code` state the rules for the claims, and never run.
- `site/src/draw/` paints the canvases, and `scene.stet` puts the picture together.
- `site/src/game.stet` holds the state and runs the clock, and `saved_walks.stet` keeps the walks. `controls`,
  `keys` and `second_press` take the player's input. The views are beside them, starting from `app.stet`.
- A module's tests are beside it. The rules' tests share the scripted players in `rules/players.tests`, and
  the page's share `helpers.tests`.

It uses Stet's look, icons, dialog, tabs and shortcuts, and extra/data_table for a walk's roads. The walking
keys don't go through shortcuts, which reports presses and not keys that are held. Giving up a walk is asked
in an AlertDialog and not by `dialog.confirm`, which can't be told to ignore a key that's still held.
extra/gestures is left out because it turns a pointer into pans and zooms, and here a pointer is a place to
walk to.
