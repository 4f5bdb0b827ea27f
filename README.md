# Mother Duck Stops Traffic

A game on a 2D canvas. The traffic never leaves a gap wide enough for nine ducklings, so their mother
makes one. She flaps at a driver, one tap of the brakes grows into a jam, and she leads the brood
through the gaps that ripple back along the lanes. At the end, a chart shows the waves she caused.

It's written in Stet, whose pages are experimental. It has been tried only in Chromium.

    stet run --watch    # serves it at http://127.0.0.1:8080 (needs Node 22.15 or later)
    stet test           # most page tests need Chromium
    stet prove
    stet release        # writes the site to site/dist

## Playing

| To | Use |
|-|-|
| Waddle | The arrow keys or WASD, or tap or drag where to go |
| Flap | Space, or the Flap button |
| Pause, start over, mute | Escape, R, M |

- An eye marks the driver whom a flap would catch. That's someone who can see her, in the nearest
  lane that's still flowing. She has breath for three flaps, and it comes back only on grass.
- Green marks where the next driver could stop in time. It's a guide, since a car may still cut in.
- A vehicle that comes too near is a close call, and so is the horn of a driver who has waited too
  long. Either sends the whole brood back to the last grass that they all reached.
- Vans and trucks hide her flap from the lanes beyond, and a truck's driver can't see a duckling just
  in front of the bumper. Fog and night shorten everyone's sight.
- Each of the five roads has three stars: for arriving, for no close calls, and for keeping to its par
  of flaps. A road always begins with the same traffic, and your best is kept in the browser.
- The chart and its figures run on for 15 seconds after the ducks arrive, since the waves do.

## The rules that it keeps

These are **proved**, for any road and any moves.

- **No duck is ever hurt.** Unless a duck is at its full flying height, which the game takes to be
  above every vehicle, it's more than 25 cm from all of them. It always has time to climb that high,
  however a driver speeds up or swerves.
- **A crossing counts only when the whole brood has arrived,** and as soon as it has: the mother and
  all nine ducklings are on their feet beyond the last lane.
- **Drivers react only to the vehicle ahead and to ducks they can see.** A driver's next speed is
  worked out from their own state, the nearest vehicle ahead, and the ducks in sight. While changing
  lanes, they may mind a second vehicle ahead. No duck is in sight if it's behind the bumper, past the
  weather's limit or found to be hidden. Finding what's hidden, and that drivers do brake for what they
  see, are only tested.
- **A car changes lanes only when there's room.** When it starts to, it's at least 1.2 m clear of
  every vehicle in the new lane, and no duck that the driver can see is in its way there. That the
  room is also enough for the speeds involved, and that cars do change lanes, are only tested.
- No two vehicles on a carriageway overlap, and none strays off its side. The proof rests on an
  instant stop as a last resort. Tests of random play check that nobody ever needs it.
- Adding a result to the records never loses a road's record, or makes it worse.

These are **only tested**.

- Left alone, the traffic leaves no gap, and the brood can't just walk over.
- One tap grows into a jam that travels backward, and lane changes open holes in the next lane.
- A close call or a horn sends everyone fluttering back, to the right strip of grass.
- A scripted player who takes the tips a fifth of a second late gets over Mill Lane. One who also
  waits at the edge of the next lane, which no tip says to do, gets over every road. Each is tried
  from ten starting moments, and has two minutes. On the later roads the tips alone often aren't
  enough.
- Every star can be earned, by that second player at a chosen moment and with no delay.
- The page itself: keys, pointer and touch, pausing, saving, and the score, hints, strip and chart
  that it draws. The report is compared with a replay of the same moves on the rules.

Nothing checks how the sounds sound, and the difficulty was tuned with a scripted player, not people.

## The code

- `site/src/rules/` is the game, in whole millimeters and ticks, with no vars or views. Start at
  `crossing.stet`. `road`, `driver`, `sight` and `lane_change` are the traffic, `brood` is the ducks,
  and `journal` is the chart's data.
- `site/src/draw/` paints the canvases. `scene.stet` puts the picture together.
- `site/src/game.stet` holds the state and runs the clock, and the files beside it are the views.

It uses Stet's look, icons, dialog, tabs and shortcuts. The walking keys don't go through shortcuts,
which reports presses and not keys that are held. extra/gestures is left out because it turns a pointer
into pans and zooms, and here a pointer is a place to walk to. extra/data_table is left out because the
list of roads is five buttons, with nothing to sort.
