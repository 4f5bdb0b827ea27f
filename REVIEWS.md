# Reviews

## 9 January 2027, at 071ed00

### Bugs

1. **A double click on a walk's button costs a feather, and can end the walk for good.**
   - Input: have a saved walk with one feather, such as walk 7 on road 9. In the menu, double-click
     "Continue walk 7", and touch nothing else.
   - Right: the brood waits on the near bank with its feather, as it does after one click. README says
     that the feathers are kept, and the player has only pressed a button, and hasn't seen the road yet.
   - Seen: the mother walks straight into the traffic. Within two seconds there's a close call, and then
     the tip says "That was the last feather. Time to sleep." The saved walk is gone, eight roads in.
   - "Today's walk", "Walk it" and "Start walk N" (when giving one up) do the same, so a new walk is down
     to two feathers by 0:02, and can't have three stars on road 1.
   - That's at 1280 by 800 and 390 by 800, and for the first two buttons at 740 by 360 too. It shows with
     `tab.double_click`. The menu's three buttons also did it on the served page, by mouse and by touch,
     with the presses 0.15 s apart.
2. **On a phone, a double tap on Start spends a big flap.**
   - Input: at 390 by 800, with Mill Lane chosen, double-tap the middle of Start.
   - Right: the road begins with no flaps and full breath, since the player never chose Big flap.
   - Seen: Flaps shows 2, which is all of Mill Lane's par, so one more flap loses that star.

### For the owner to decide

README names each of these gaps, or allows for it, so none is counted as a bug.

- **Should a big flap get a second try at a lane that it just missed?** On Quarry Road, press F before the
  first tick. It's aimed at a driver in all three lanes, but lane 3's loses sight of her in that tick, and
  the lane flows on at the full price. From her starting place, in the first 30 seconds, that happens at
  1% of moments on Mill Lane, 3% on Quarry Road and 5% on Airport Run and Night Freeway. In Marsh
  Causeway's fog, 2% of big flaps stop nobody. This is beside README's open question about vans and fog.
- **May a lost save undo a close call?** The long walk's ticket said that no restart or reload does.
  Killing Chromium about ten seconds after a close call brought the feather back, and put the road's clock
  back from 0:35 to 0:04, with no warning. With the storage full, a reload reopened a walk that had ended.
  That case does warn, though at 390 by 800 the warning covers both flap buttons until it's dismissed.
- **Should the five roads have the walk's tip to get well onto the middle strip?** On Marsh Causeway and
  Night Freeway, "Walk along the grass, until all nine are on it" comes as soon as she's on its very edge.
  If she turns at once, 4 cm in, the nine never get onto it, and the tip stays until a horn sends them back
  to the near bank, 11 to 36 seconds later. From 27 cm in, it works.

### What else was tried, and held

- The rules: 1,350 roads of 150 walks, each for up to 90 seconds of tips, wandering and both flaps. In
  2,414 close calls and 25,916 lane changes, nothing panicked, no duck was touched, no vehicle needed the
  instant stop, the blame fell on a vehicle that was near or honking, and every flight ended within 3.2 s.
- Odd walk numbers, from "007" and "+7" to 23 digits, and walk 99999999. Storage that fills and is freed,
  and a walk that another tab ends unheard.
- Double clicks on Pause, Resume, Start over and Next cost no flap or feather, though where they land
  depends on the window. Space, pressed or held after a click on Big flap, is one ordinary flap.
- The menu, the game, the pause dialog and the last screen, on phones from 320 by 568 to 740 by 360. At
  568 by 320 they're cramped: the menu's road names run together, and on six lanes Big flap covers some
  of the ducklings.
- Two slips, planted in a scratch copy, left every claim proved, though tests caught both. One gave
  every road clear weather's sight and only trucks and taxis. The other had close calls come 7 m early.
  README now says that those parts are only tested.

The sounds, and browsers other than Chromium, weren't tried.
