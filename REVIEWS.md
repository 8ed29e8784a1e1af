# Reviews

Bugs 1 to 5 below have since been fixed. README.md says what holds today.

## 2027-01-09, of 371565c

### Bugs

**1. After one failed save, a tab can stop saving for good, and lose lamps with no warning.**

1. With nothing saved, open `?town=1`. Fill the browser's storage, and play B>. The page says "Your changes couldn't be saved on this device."
2. Free the storage again.
3. Open `?town=3` in a second tab, and close it.
4. In the first tab, press Dismiss. Play A>, press Next, and play A< B> B> C>. The map says "6 lamps lit".
5. Reload.

Right: towns 1 and 2 are sealed, with 6 lamps. There was room for every save after step 2, and README.md says that the browser keeps your lamps and your position in each town. If no other tab saves in between, the next save does work, and keeps everything.

Seen: "0 lamps lit", and both towns at their start. The first tab wrote nothing after step 1, though there was room for another megabyte, and no warning came back after Dismiss. Without Dismiss the notice stays up, and the same is lost.

That tab also stops following the others. If the second tab seals town 2 in step 3, the first then shows town 2 at Turns 0 with no lamp, though two tabs in the same town should show the same game. A page test with `set_storage_full` shows the loss too.

**2. An Enter that's held on the map, or on How to play's Close, goes on to turn a stone.**

1. With nothing saved, seal town 1 by the keyboard, B> A>, which leaves the focus on stone A.
2. Press T, and Tab to Three Sisters.
3. Hold Enter until it has repeated four times, which is about half a second.

Right: town 2 opens with Turns 0. The key was pressed once, to choose a town, and never on a stone. README.md promises as much for a held shortcut, and for Enter on Next.

Seen: town 2 opens with Turns 4, and the turns are saved. Stone A has gone right round, so the town looks untouched, but the attempt can't earn three lamps unless they're undone. Each repeat is one turn. Likewise, in town 1 play B>, press `?`, hold Enter on Close as long, and play A>. That gives "Sealed in 6 turns" and two lamps, in place of 2 turns and three. A held Space does no harm.

### For the owner to decide

README.md names each of these rules or gaps.

- **A second Restart can drop a long game.** After 50 turns in town 18, Restart, one stray turn and Restart again leave only the stray turn for Undo to bring back. Nothing asks first.
- **A save that's cut short loses every lamp,** even those whose entries are whole. The page warns, and keeps the text, but the player has no way to get them back.
- **A long game's roll is too quick to follow.** After 50 turns in town 18, each swing gets one or two frames, and a stone moves up to 145 degrees between two frames. The ticket's times are met.
- **Hints can earn three lamps.** Follow them, press Restart, and play the same turns again.
- **A slow phone may stall on a river town.** With Chromium's processor slowed six times, R57 took 3.3 seconds to open, and town 142 took 0.9. They were the slowest of 150 of each kind.

### What was tried

All of it was on the built page in Chromium, by real mouse, touch and key events, apart from the last line. Nothing else went wrong.

- The 24 named towns and 24 dug ones, against a separate model and solver, for 2,306 random and hinted turns: scoops, blockers, counts, Fewest and hints. Each game was then restarted, with every frame of the roll checked for room and time, and brought back by Undo after a reload.
- Drags from 20 to 810 degrees, and R, H or T during a drag. Double clicks and double taps on the map, and held or repeated Enter and Space.
- The map by Shift and Tab in seven sizes of window, with 43 dug towns on it. At 280 pixels wide, which is below the page's least width, it scrolls sideways a little.
- Twenty odd addresses, eight odd or damaged saves, a save of 3 MB, blocked and full storage, a frozen tab, and an old page woken by the Back button.
- Towns 19 to 2018, in a test. Each can be sealed, and takes at least 12 turns.

Not tried: other browsers, a real phone, a screen reader, and how the sounds sound.

## 2027-01-09, a second review, of b2c7620

No code has changed since the review above, so its two bugs still stand. These are new.

### Bugs

**3. A tab that's opening a dug town erases what another tab saves meanwhile, lamps included.**

1. With nothing saved, open `?town=1`, and play B>.
2. Open `?town=r57` in a second window. It takes about 0.7 seconds to appear.
3. Before it does, play A> in the first window. That says "Sealed in 2 turns", with three lamps.
4. Wait a second, and reload the first window.

Right: town 1 is sealed, and the map says "3 lamps lit". Nobody played in the second window, and README.md says that the browser keeps your lamps and your position in each town.

Seen: as R57 appears, town 1 unseals itself and goes back to Turns 1, with no warning. After the reload the map says "0 lamps lit". That was so in five tries of five, with A> played 0.4 seconds after step 2. Choosing R57 on the second window's map does the same. Links to towns 19 and 142 did it too, within their first 0.1 to 0.2 seconds, and links to town 3 never did.

A slower device loses more. With the second window's processor slowed six times, a whole game of town 2, A< B> B> C>, went back to Turns 0 and lost its three lamps.

**4. A second click on Next, while the page is still digging, takes a hint in the next town.**

1. Open `?town=r56`, and seal it. Following the hints will do.
2. Click Next. Nothing changes on the screen for over half a second, and the button still says Next.
3. Half a second after the first click, click it again, as a click of its own and not a double click.
4. Seal R57 in its fewest turns, 23.

Right: R57 opens with no hint, and earns three lamps, as it does without step 3. Both clicks were on a button that said Next, and Hint hadn't been drawn yet.

Seen: R57 opens with a hint showing, counted and saved. It ends with "Sealed in 23 turns. Do it without a hint to earn a second lamp", and one lamp. A Restart before playing clears the hint, if the player knows to do that. By touch, with the processor slowed six times, Next stays on the screen for about four seconds, and a second tap at 0.6 or 1.5 seconds takes the hint. A quick double tap does no harm.

**5. A save with a damaged field name loses its lamps or games with no warning.**

Open the page with this under `progress`. It's a good save but for one letter of "lamps".

    {"town":2,"attempts":[],"lampr":[[1,3],[2,3]]}

Right: the page says that saved progress couldn't be read, and after the next turn the text is under `progress.unread`. README.md promises both for a damaged save.

Seen: "0 lamps lit" in place of 6, and no message. After A>, the save has `"lamps":[]`, and there's no `progress.unread`, though the old text is under `progress.replaced`. A wrong letter in "attempts" loses every town's game as quietly, and one in "turns" loses that town's. The page never wrote such a save itself, so this is the least likely of the three.

### For the owner to decide

- **On a phone, a short drag can turn a stone the other way.** Under 15 pixels it's a tap, and a tap goes by the side of the stone. At 360 by 640 in town 18, touch L at its upper left, halfway out from the hub, and drag it 45 degrees clockwise. It turns counterclockwise, and that counts. At 320 by 568 in town 17, so does a drag of 60 degrees on B. Quarter circles always went the right way, and so did every drag at 1280 by 800.
- **A saved turn that the rules refuse is dropped without a word.** README.md says that it's left out, but it can take the rest of the game with it. Save A< B> B> in town 2, and change the first turn's stone to 9. The town opens at Turns 0 with no warning, and the next turn replaces the text, keeping no copy.
- **The panel offers a lamp that's lit already.** Earn three lamps in town 1, Restart, and seal it with a hint. Under three lit lamps it says "Do it without a hint to earn a second lamp."

### What was tried

All of it was on the built page in Chromium, by real mouse, touch and key events. Nothing else went wrong.

- A turn in one window while another opens a town, by link and by the map, for five towns and three delays. Second clicks and taps on Next and on the map while a town is dug.
- Each of a save's 280 characters changed in turn, by one bit.
- Every shortcut while the map or How to play is open. Enter and Space again after Undo or Restart has become disabled. A tap outside a dialog, over a button of the panel, and a double click on Close.
- 192 short drags in four sizes of window, taps after a pinch zoom, and the right and middle buttons.
- Pictures of towns 1 to 42 and R1 to R18, each with a hint, for tunnels, ropes and marks. High contrast, light and dark. Browser text of 24 and 32 pixels, at which a small window has to scroll sideways.
- Gaps that README.md names. The hint's arrows circle the way that they point, for a crossed pair too, and the wind blows toward the stones. Sound at 8, 192 and 384 kHz raises no error. R1's accessibility tree has the right names and descriptions.

Not tried: other browsers, a real phone, a screen reader, and how the sounds sound.
