# Reviews

The bugs in both reviews of 9 January 2027 have been fixed, and their questions are settled in README.

## 9 January 2027, at 071ed00

### Bugs

1. **A double click on a walk's button costs a feather, and can end the walk for good.**
   - Input: have a saved walk with one feather, such as walk 7 on road 9. In the menu, double-click
     "Continue walk 7", and touch nothing else.
   - Right: the brood waits on the near bank with its feather, as it does after one click. README says
     that the feathers are kept, and the player has only pressed a button, and hasn't seen the road yet.
   - Seen: the mother walks straight into the traffic. Within two seconds there's a close call, and then
     the tip says "That was the last feather. Time to sleep." The saved walk is gone, eight roads in.
   - "Today's walk", "Walk it" and "Start walk N" (when giving one up) do the same, so a new walk is down
     to two feathers by 0:02, and can't have three stars on road 1.
   - That's at 1280 by 800 and 390 by 800, and for the first two buttons at 740 by 360 too. It shows with
     `tab.double_click`. The menu's three buttons also did it on the served page, by mouse and by touch,
     with the presses 0.15 s apart.
2. **On a phone, a double tap on Start spends a big flap.**
   - Input: at 390 by 800, with Mill Lane chosen, double-tap the middle of Start.
   - Right: the road begins with no flaps and full breath, since the player never chose Big flap.
   - Seen: Flaps shows 2, which is all of Mill Lane's par, so one more flap loses that star.

### For the owner to decide

README names each of these gaps, or allows for it, so none is counted as a bug.

- **Should a big flap get a second try at a lane that it just missed?** On Quarry Road, press F before the
  first tick. It's aimed at a driver in all three lanes, but lane 3's loses sight of her in that tick, and
  the lane flows on at the full price. From her starting place, in the first 30 seconds, that happens at
  1% of moments on Mill Lane, 3% on Quarry Road and 5% on Airport Run and Night Freeway. In Marsh
  Causeway's fog, 2% of big flaps stop nobody. This is beside README's open question about vans and fog.
- **May a lost save undo a close call?** The long walk's ticket said that no restart or reload does.
  Killing Chromium about ten seconds after a close call brought the feather back, and put the road's clock
  back from 0:35 to 0:04, with no warning. With the storage full, a reload reopened a walk that had ended.
  That case does warn, though at 390 by 800 the warning covers both flap buttons until it's dismissed.
- **Should the five roads have the walk's tip to get well onto the middle strip?** On Marsh Causeway and
  Night Freeway, "Walk along the grass, until all nine are on it" comes as soon as she's on its very edge.
  If she turns at once, 4 cm in, the nine never get onto it, and the tip stays until a horn sends them back
  to the near bank, 11 to 36 seconds later. From 27 cm in, it works.

### What else was tried, and held

- The rules: 1,350 roads of 150 walks, each for up to 90 seconds of tips, wandering and both flaps. In
  2,414 close calls and 25,916 lane changes, nothing panicked, no duck was touched, no vehicle needed the
  instant stop, the blame fell on a vehicle that was near or honking, and every flight ended within 3.2 s.
- Odd walk numbers, from "007" and "+7" to 23 digits, and walk 99999999. Storage that fills and is freed,
  and a walk that another tab ends unheard.
- Double clicks on Pause, Resume, Start over and Next cost no flap or feather, though where they land
  depends on the window. Space, pressed or held after a click on Big flap, is one ordinary flap.
- The menu, the game, the pause dialog and the last screen, on phones from 320 by 568 to 740 by 360. At
  568 by 320 they're cramped: the menu's road names run together, and on six lanes Big flap covers some
  of the ducklings.
- Two slips, planted in a scratch copy, left every claim proved, though tests caught both. One gave
  every road clear weather's sight and only trucks and taxis. The other had close calls come 7 m early.
  README now says that those parts are only tested.

The sounds, and browsers other than Chromium, weren't tried.

## 9 January 2027, a second review, at d5b2d70

The code is the same as in the review above, so its two bugs still stand. This one looked where that
one didn't. Each bug was seen on the released site in Chromium, and the first two in page tests as well.

### Bugs

1. **One double click on the road costs two feathers.**
   - Input: continue walk 7 on road 2, with two feathers. Hold Up for about 0.2 s, to step up to the edge
     of the road. Double-click the far side, with the presses 0.15 to 0.25 s apart, and touch nothing else.
   - Right: one close call and one feather left, as after a single click. The player made one move, and
     the brood had yet to land. A key or a finger that's held through a close call doesn't cause another.
   - Seen: the second press comes while the tip says "All are safe, and flying back." The mother lands,
     and walks straight into the traffic again. By 0:02 there are two close calls, the tip says "That was
     the last feather", and the saved walk is gone.
   - That's by mouse at 1280 by 800, and by touch at 390 by 800, where Right steps up. From her starting
     place, a separate tap 0.2 s after the close call does the same. Unlike the first bug above, this
     happens in the middle of play, with no button pressed.
2. **On a phone, the menu opens scrolled past "Continue walk" and the game's name.**
   - Input: have an unfinished walk, such as walk 7 on road 9, and load the page at 390 by 664, 375 by 667
     or 360 by 640. Set the size before loading, since resizing afterward doesn't show it.
   - Right: the offer to continue is in view. The long walk's ticket has the menu offer it, and menu.css
     puts the walks first on a phone "so that there's no need to scroll to choose".
   - Seen: the card opens at or near its bottom, with "Continue walk 7" out of sight above. Nothing in view
     says that a walk is waiting, and the top button is "Today's walk", which asks to give it up. Coming
     back by "All roads" is the same. Scrolling up finds it, so nothing is lost.
   - With no saved walk, at 360 by 640, "Today's walk" is out of sight in the same way. The name is out of
     sight at all three sizes and at 390 by 800, and is cut off on a laptop at 1366 by 650.
3. **The tip says "Go!" for a gap that will be gone before she reaches it.**
   - Input: on Mill Lane, hold Down for the first second, so that she's 3 m from the road. Press Space
     halfway through 0:03, and wait there. Hold Up as soon as the tip says "Go!", at 0:07.
   - Right: the tip stays "Step up to the edge of the next lane". README gives that tip "when a gap would go
     by before she could reach it".
   - Seen: "The next lane is green here. Go!" shows for 0.5 s, and she needs 0.9 s to reach the lane. She
     has a close call in lane 1, unless the player lets go in the 0.45 s after the tip changes back.
   - On the rules, with a flap at each of 300 ticks, setting out at the first "Go!" ended that way 161
     times from there. From her starting place it never did on Mill Lane, and did 13 times on Quarry Road.

### For the owner to decide

- **Should F, R and M work on a keyboard that types another alphabet?** With a Russian layout's key events,
  W still walks, but the keys in the places of F, R and M do nothing. Nor does F in Greek, Hebrew or
  Korean. README promises any layout only for WASD, and each of the three has a button.
- **Should leaving the page pause the game?** After going to another page and pressing Back, with no loss
  of focus in between, a walk was running again at once. Changing tabs does pause it.

### What else was tried, and held

- A double tap on "Today's walk" doesn't answer "Give up your walk?". On a phone that's held sideways the
  red button does open under the finger, and a second tap 0.4 s later counts.
- The sounds, by measuring the page's output. A big flap peaks at nearly twice an ordinary one, neither
  clips, and the menu and a muted game are silent. Nobody listened to them.
- The tests of `crossing`, `route`, `walk` and `journal` pass as JavaScript too, fingerprints included.
- On 54 walk roads left alone for five minutes, nobody slowed. After a minute of big flaps, every jam
  cleared within 24 seconds. On 1,800 roads, the mother's swimming off sideways by herself caused no close
  call that swimming straight on would have avoided.
- Today's number under Thai, Persian, Arabic and Japanese locales, and on both sides of the date line.
- Storage that the browser blocks, which warns and plays on. A menu that's brought back by Back, after
  another tab began a walk.
- A drag that ends over the dock, two mouse buttons at once, Caps Lock, and Enter held on Big flap or Resume.
- Dark mode, the top bar from 320 to 1024 wide, and the report between roads on small screens. With the
  browser's text at 20 px, Big flap's words spill out of its button on a phone.

Browsers other than Chromium, real phones and screen readers weren't tried.
