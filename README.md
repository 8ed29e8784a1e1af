# Roll the Stone Doors

This is a puzzle that you play in a web page. An underground town closes for the night with round stone doors, set so tightly that their rims interlock. Each stone has scoops cut from its edge, and it can turn only while each of its neighbors faces it with a scoop. You turn the stones until solid rock covers every tunnel, and then the lamps come on in the rooms below.

There are eighteen named towns, which take from 2 to 50 turns, and six more under the river, where some stones are roped together. The page also digs new towns of both kinds.

## Start it, and seal the first town

You need Stet, the language that it's written in, and Node 22.15 or later. Run this in the project's folder, and open http://127.0.0.1:8080.

    stet run --watch

The first town is Doorstep. It has two stones, A and B, and one open tunnel. A click on a stone's right side turns it clockwise, and a click on its left side turns it back.

1. Click the right side of A. It only rattles, and the panel says "Stone A won't turn. B has solid rock in its way."
2. Click the right side of B. Its scoop now faces A.
3. Click the right side of A again. The lamps come on, and the panel says "Sealed in 2 turns, the fewest there can be. Sleep well."

Press Next to go on, or Towns to choose any town. You can also drag a stone round, or Tab to it and use the left and right arrows. The `?` key lists the other keys.

A town earns one lamp for being sealed, two if you took no hint, and three if you also took the fewest turns. The browser keeps your lamps and your position in each town.

## What is proved, and what is only tested

Stet's prover checks a claim for every input. Here the proofs are about the answers that the rules give, if they give one. None says that the page asks the rules at the right time and about the right game, that it draws their answers, or that a save reaches the browser's storage.

### Proved

- **Turns.** A turn moves a stone by a quarter circle in the way that was asked, and its partner as the rope has it, whichever of the pair is turned. Nothing else moves. Until the town is sealed, a turn is accepted exactly when every neighbor of both faces them with a scoop. A refused turn changes nothing, and names exactly its blockers, each once. Undo takes back exactly the last turn.
- **Stones never collide.** No two share a cell, or face each other with solid rock on both sides, and each that turns has room for its whole circle. Only one stone or pair is off its notch at a time, and a blocked one by two degrees at most. Its partner is off by just as much, as the rope has it.
- **Sealing.** A town counts as sealed exactly when no scoop faces a tunnel, which is when the count of open tunnels is zero. Its layout has the board's tunnels and no others, and one counts as windy exactly when a scoop faces it.
- **Every town can be sealed** in its "Fewest" turns and no fewer, and not without turning each of its pairs. The build solves the 24 named towns. For a dug town this is checked on every call, by the proved solver, as the town opens.
- **There are no dead ends.** Until the town is sealed there's a hint. It's never a turn that would be refused, it begins a shortest route from the current position, and it gives that route's length.
- **Lamps** are earned as described above, and only by a sealed town. Recording a game never takes lamps away, and leaves the other towns alone.
- **A game of any length comes back** as it was left, with its turns to undo and its hint, when it's recorded and replayed. Writing the progress as JSON and reading it back loses nothing. A replay leaves out just the turns that the rules refuse, and never panics.
- **A tab's changes lose no lamp** when they're made on top of a save, and add those that they earned. A town that they played in has the last game that was played there, and any other keeps its games. That the tab keeps the right changes is only tested.
- **Damage is recognized.** A good save, which names only towns that exist, is never taken for damaged, and one with a name that the page never writes is never taken for good. A list of entries is read without skipping any town that has a good one. The rest of the recovery is only tested.
- **Restart** puts aside any game of at least one turn, and that game keeps every turn until it's brought back, the town is sealed, or Restart puts aside another. It counts as hinted exactly if a hint is recorded for it, or in its town since. Restart plans a roll exactly when the stones don't stand as they began. The plan lasts from 0.25 to 1.2 seconds, moves one stone or pair at a time with room to turn, and ends at the start. Which way and how far each rolls is only tested.
- **A link that's accepted, and Next,** always name a town that exists. Which town is only tested.

The compiler also checks that only `saving.write` writes to the browser's storage, that the code which digs and shows a town saves nothing, and that Restart plays no sound.

### Only tested

- **The diggers** give towns that can be sealed and are large and hard enough, for twelve plain numbers and fifteen river ones. The named towns, and the first hundred dug ones of each kind, haven't changed.
- **The search ends soon.** No named town has more than 2,000 positions.
- **The page follows the rules.** Tests seal 28 towns by their hints, and play nine at random while they read the markup back. A mark belongs to the position on the screen, and a hint that shows has been counted.
- **The page saves and restores** each turn, hint and Restart, and warns of each failure. It's compared with a plain model over thousands of steps in two tabs, while storage fills and empties. Other tests try links, an old save and each kind of damage.
- **Taps, drags and keys** do what the rules below say. Scripts play the built page in real time, to check that a town which is slow to open takes no early press and erases nothing of another tab's.
- **Restart's roll** has no leap in it, ends on time even in a hidden tab, and gives way to whatever the player does next.
- **The player sees it.** Tests read screenshots of a few towns for the stones, tunnels, lamps, marks and ropes. The outlines keep clear of each other, and a rope keeps off the letters and tunnels and lets a click through.
- **The page fits the window.** Everything is in view in five common shapes of window. In 25 smaller ones, where it may scroll, no stone or button is cut off or covered. Warnings cover no stone or button, letters are at least 11 pixels on a small phone, and the title is never behind the panel. Except in a low window, the title shows and the rooms are centered.

### Not checked

Stet's pages are experimental, and this one has only been tried in Chromium, and never on a real phone or with a screen reader. Nothing checks the CSS animations, how the sounds sound, or an old page that the browser's Back button wakes.

No test times the page's own work. On a server, the slowest river towns take about 0.7 seconds to dig, so a slow phone may need several. Restart's roll hasn't been timed after a game of more than 98,000 turns.

## Limits

- A press that moves less than 15 pixels is a tap, so a short drag can turn a stone the other way.
- A saved turn that the rules refuse is left out without a warning, and later turns may go with it.
- A browser has no lock on its storage. If two tabs save within a few milliseconds of each other, one of the saves can be lost.
- After a hinted or longer game, the panel offers a second or third lamp even if the town already has it.

## The finer rules

### Turns and ropes

- A stone has four notches, and each notch is one turn. Refused turns and undone turns don't count.
- A drag counts the shorter way round to where you let go, and half a circle counts the way that you dragged. If a notch on that way seals the town, the stone stops there. So three quarters of a circle is one turn the other way, even if the drag passes a sealing notch.
- A rope joins two stones that stand corner to corner, and no stone has two. Turning or dragging either one turns both, the same way if the rope is straight and opposite ways if it's crossed. That counts as one turn.
- A pair turns only if every neighbor of both faces them with a scoop. Otherwise each stone that blocks either is marked and named once. A hint names one of the pair, and gives each its own arrow.

### Towns and links

- Only the river towns, R1 to R999999, have ropes. R1 to R6 are named, and each takes more turns than the one before. The rest are dug, with eight stones, one rope and at least 20 turns. So that none is slow to open, the digger gives up after a fixed number of tries, and about one number in 200 gets the same spare town.
- Any town can be played at any time, and all of their lamps count in the map's total. "Dig a river town" opens the first that hasn't been visited. The map's title, total and Close stay in view while its towns scroll, and never cover the town that has the focus.
- Next leads from town 18 to R1, on through the river towns, and from the last to town 1. From town 19 it goes on through the numbered towns.
- An address such as `?town=23`, `?town=r7` or `?town=R7` is the same town for everyone. Opening it makes that town the last one played, even before a turn. If there's no such town, the page says so, shows the last one played, and corrects the address.

### Hints, Restart and Undo

- The panel says beside Hint what it costs. Restart begins an attempt with no hint counted, even if you remember the hints.
- Restart puts the game aside. Each town keeps one such game, through reloads and visits, and in every tab. Undo first takes back the new attempt's turns, and then brings the old game back whole. It counts as hinted if it had a hint, or if one has been taken in its town since.
- The old game is dropped only when the new attempt seals the town, or when Restart puts aside another game of at least one turn.
- On Restart the stones roll back from where they stand, one stone or pair at a time and only by turns that the rules allow. They go the way that they came, leaving out detours, and take from a quarter of a second to a second and a half, however long the game was. If they stand as they began, nothing rolls. They jump instead for someone who has asked for reduced motion, in another tab, and when Undo brings the old game back.
- The roll is silent and only for show, so the panel, the wind, the lamps and the save are the new attempt's at once, and the Restart button is disabled. A turn, a drag, a hint, Undo, the R key or choosing a town ends the roll, and acts on the starting position.

### Stray presses

- A click, tap, drag or key that begins before a town is on the screen does nothing to that town, however the town was chosen.
- A held key acts only on what it went down on, and only in the town that it went down in. On a stone each repeat is a turn, but a shortcut or a button acts once.
- A double click on Next takes no hint. Next leaves the focus on the panel, so a second Enter or Space does nothing to the game.
- Keys are left to the browser while Alt, Ctrl or Meta is held.

### Saves and other tabs

- Two tabs in the same town show the same game. If both have played there, the later save's game stands, with the best lamps.
- A visit changes no game. It's saved before the town is dug, so it loses nothing that another tab saves meanwhile.
- Each save that fails brings up a warning, even after Dismiss, and the sound's switch is a save like any other. The tab keeps what it couldn't save for as long as it's open, and its next save that has room adds that to what other tabs have saved. Until then it shows its own game in each town that it has played in, and follows the other tabs in the rest.

### Damaged saves

- A save is made of entries, each of which is one town's game, put-aside game or lamps, or which town was last. Only an entry that can't be read is left out. A save that can't be split into entries starts afresh, though a page that's already open keeps what it had read.
- A town that doesn't exist, a null, and a name that the page never writes all count as damage. Such a name costs just the entry that it's in, or at the top, just what's under it.
- The page says that saved progress couldn't be read until it has written a good save, and the browser then keeps the damaged text under `progress.unread`. A link writes one as it opens, so there the warning stays until the next good save, or a reload.
- If a sealed town has lost its lamps, a visit lights them again, and the next save keeps them.

## Working on it

    stet test --scripts       # runs the tests, and needs Chromium and Python 3
    stet prove                # proves the claims
    stet release --scripts    # writes the site to site/dist

Without `--scripts`, the tests that read screenshots don't run, and nor do the scripts in test/.

| In site/src | What it has |
|-|-|
| rules/ | The board, the solver, a game, the towns and their diggers, and what a save holds. It has no vars or views |
| play.stet, motion.stet | The game on the screen, and the stones that are moving |
| visits.stet, other_tabs.stet | Going to a town, and keeping up with other tabs |
| saving.stet | All use of the browser's storage. Its heading follows a turn all the way there |
| presses.stet | One guard against stray presses. Its heading lists all four, and says where a new one goes |
| scene/ | The drawing, the plan of a roll, and the handles and drags that turn the stones |
| app.stet, panel.stet, town_map.stet, help.stet, warnings.stet | The page around the drawing |
| *.tests | The page's tests, with one subject to a file, which its heading gives |
| helpers.tests, pictures.tests, rules/samples.tests | Ways for tests to play the page, to look at it, and to make boards and games. Screenshots stay in tmp/screenshots |

Saved turns and links know a town only by its number, so changing a named town, a digger, drafts.stet or the survey can spoil them. In a save, R7 is 1000000007, which a build from before the river towns takes for damage.

The page uses Stet's look, icons, dialog, notices, shortcuts and tooltips. It draws its own warning of a failed save, since Stet's notice doesn't come back after Dismiss. It leaves out toasts, which would lie over the buttons or the stones on a phone. It also leaves out extra/undo, which keeps copies of a value, because a game's list of turns is already its history, its score and its save.
