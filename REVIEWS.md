# Reviews

## 2027-01-09, of 371565c

### Bugs

**1. After one failed save, a tab can stop saving for good, and lose lamps with no warning.**

1. With nothing saved, open `?town=1`. Fill the browser's storage, and play B>. The page says "Your changes couldn't be saved on this device."
2. Free the storage again.
3. Open `?town=3` in a second tab, and close it.
4. In the first tab, press Dismiss. Play A>, press Next, and play A< B> B> C>. The map says "6 lamps lit".
5. Reload.

Right: towns 1 and 2 are sealed, with 6 lamps. There was room for every save after step 2, and README.md says that the browser keeps your lamps and your position in each town. If no other tab saves in between, the next save does work, and keeps everything.

Seen: "0 lamps lit", and both towns at their start. The first tab wrote nothing after step 1, though there was room for another megabyte, and no warning came back after Dismiss. Without Dismiss the notice stays up, and the same is lost.

That tab also stops following the others. If the second tab seals town 2 in step 3, the first then shows town 2 at Turns 0 with no lamp, though two tabs in the same town should show the same game. A page test with `set_storage_full` shows the loss too.

**2. An Enter that's held on the map, or on How to play's Close, goes on to turn a stone.**

1. With nothing saved, seal town 1 by the keyboard, B> A>, which leaves the focus on stone A.
2. Press T, and Tab to Three Sisters.
3. Hold Enter until it has repeated four times, which is about half a second.

Right: town 2 opens with Turns 0. The key was pressed once, to choose a town, and never on a stone. README.md promises as much for a held shortcut, and for Enter on Next.

Seen: town 2 opens with Turns 4, and the turns are saved. Stone A has gone right round, so the town looks untouched, but the attempt can't earn three lamps unless they're undone. Each repeat is one turn. Likewise, in town 1 play B>, press `?`, hold Enter on Close as long, and play A>. That gives "Sealed in 6 turns" and two lamps, in place of 2 turns and three. A held Space does no harm.

### For the owner to decide

README.md names each of these rules or gaps.

- **A second Restart can drop a long game.** After 50 turns in town 18, Restart, one stray turn and Restart again leave only the stray turn for Undo to bring back. Nothing asks first.
- **A save that's cut short loses every lamp,** even those whose entries are whole. The page warns, and keeps the text, but the player has no way to get them back.
- **A long game's roll is too quick to follow.** After 50 turns in town 18, each swing gets one or two frames, and a stone moves up to 145 degrees between two frames. The ticket's times are met.
- **Hints can earn three lamps.** Follow them, press Restart, and play the same turns again.
- **A slow phone may stall on a river town.** With Chromium's processor slowed six times, R57 took 3.3 seconds to open, and town 142 took 0.9. They were the slowest of 150 of each kind.

### What was tried

All of it was on the built page in Chromium, by real mouse, touch and key events, apart from the last line. Nothing else went wrong.

- The 24 named towns and 24 dug ones, against a separate model and solver, for 2,306 random and hinted turns: scoops, blockers, counts, Fewest and hints. Each game was then restarted, with every frame of the roll checked for room and time, and brought back by Undo after a reload.
- Drags from 20 to 810 degrees, and R, H or T during a drag. Double clicks and double taps on the map, and held or repeated Enter and Space.
- The map by Shift and Tab in seven sizes of window, with 43 dug towns on it. At 280 pixels wide, which is below the page's least width, it scrolls sideways a little.
- Twenty odd addresses, eight odd or damaged saves, a save of 3 MB, blocked and full storage, a frozen tab, and an old page woken by the Back button.
- Towns 19 to 2018, in a test. Each can be sealed, and takes at least 12 turns.

Not tried: other browsers, a real phone, a screen reader, and how the sounds sound.
