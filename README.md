# Roll the Stone Doors

An underground town closes for the night with round stone doors, set so tightly that their rims interlock. A stone can turn only while each of its neighbors faces it with a scoop. Turn them until solid rock covers every tunnel, and the lamps come on in the rooms below.

There are eighteen named towns, which take from 2 to 50 turns, and six more under the river, where some stones are roped together. The page digs new towns of both kinds. It's written in Stet, whose pages are experimental. It has only been tried in Chromium.

    stet run --watch          # serves it at http://127.0.0.1:8080, and needs Node 22.15 or later
    stet test --scripts       # runs the tests, some of them in Chromium, and needs Python 3
    stet prove                # proves the claims
    stet release --scripts    # writes the site to site/dist

Without `--scripts`, the tests that look at screenshots are left out, and so are the scripts in test/, which play the built page while it's busy.

## How to play

- Drag a stone round, or tap its right side to turn it clockwise and its left side to turn it back. By keyboard, Tab to a stone and use the left and right arrows. `?` lists the other keys, each of which acts once however long it's held.
- A stone has four notches, and each notch is one turn. A drag counts the shorter way round to where you let go, and half a circle counts the way that you dragged. If a notch on that way seals the town, the stone stops there. So three quarters of a circle is one turn the other way, even if the drag passes a sealing notch. Refused turns and undone turns don't count.
- A rope joins two stones that stand corner to corner, and no stone has two. Turning either one turns both by a notch: the same way if the rope is straight, and opposite ways if it's crossed. That's one turn, for Undo, hints, Fewest and lamps, and a drag moves both. The pair turns only if every neighbor of both faces them with a scoop. Otherwise each stone that blocks either is marked and named once. A hint names one of the pair, and gives each its own arrow.
- Only the river towns, R1 to R999999, have ropes, and none can be sealed without turning each of its pairs. R1 to R6 are named, and each takes more turns than the one before. The rest are dug, with eight stones, one rope and at least 20 turns. So that none is slow to open, the digger gives up after a fixed number of tries, and about one number in 200 gets the same spare town. "Dig a river town" opens the first that hasn't been visited. They're saved as other towns are, and their lamps count in the total.
- Next leads from town 18 to R1, on through the river towns, and from the last to town 1. From town 19 it goes on through the numbered towns.
- A town earns one lamp for being sealed, two if no hint was taken, and three if it also took the fewest turns. The panel says beside Hint what it costs. Restart begins an attempt with no hint counted, even if you remember the hints.
- A click, tap, drag or key that begins before a town is on the screen does nothing to that town, though the browser delivers it afterward. That holds however the town was chosen.
- A held key turns no stone and presses no button but the one that it went down on, and only in the town that it went down in. On a stone, each repeat is a turn.
- After Next, the focus is on the panel and not on Hint, so a second Enter or Space does nothing to the game.
- Restart puts the game aside. Each town keeps one such game, through reloads and visits to other towns, and in every tab. Undo first takes back the new attempt's turns, and then brings the old game back, whole. The old game is dropped only when the new attempt seals the town, or when Restart puts aside another game of at least one turn. Its own hints come back with it, and a hint that's taken in its town meanwhile counts against it too.
- On Restart the stones roll back from where they stand, one stone or pair at a time and only by turns that the rules allow. They go the way that they came, leaving out detours. That takes at least a quarter of a second, and they're at rest within a second and a half, however long the game was. If they already stand as they began, nothing rolls.
- The roll is only for show. It's silent and counts for nothing, and the panel, the wind, the lamps and the save are the new attempt's at once. A turn, a drag, a hint, Undo, the R key or choosing a town ends it, and acts on the starting position. The Restart button is disabled by then, as there's nothing to restart. The stones jump instead for someone who has asked for reduced motion, in another tab, and when Undo brings the old game back.
- The map's title, lamp total and Close stay in view while its towns scroll, and never cover the town that has the focus.
- Any town can be played at any time. The browser keeps your lamps and your position in each. Two tabs in the same town show the same game, and the best lamps are kept. An address such as `?town=23`, `?town=r7` or `?town=R7` is the same town for everyone.
- Each save that fails brings up a warning, even after Dismiss. The tab keeps what it couldn't save for as long as it's open, and its next save that has room adds all of that to what other tabs have saved meanwhile. The sound's switch is a save like any other. Until then the tab shows its own game in each town that it has played in, and follows the other tabs in the rest. If two tabs played in the same town, the later save's game stands, with the best lamps. A mere visit replaces no game.
- Opening a town, by a link, the map or Next, loses nothing that another tab saves meanwhile, however long it takes to dig. The visit is saved before the digging begins, and changes no game. If the town is sealed and a damaged save has lost its lamps, they're lit again, and kept by the next save.
- Opening a link visits its town, which becomes the last one played, even before a turn. A link to a town that doesn't exist shows the last one played, corrects the address, and says that there's no such town.
- If a save is damaged, only the entry that can't be read is left out: one town's game, its put-aside game or its lamps, or which town was last. An entry for a town that doesn't exist counts as damaged. So does a name that the page never writes, or a null. Inside a game or a put-aside game that costs just that entry, and at the top, just what's under that name. A save that can't be split into entries starts afresh, though a page that's already open keeps what it had read. The page says that saved progress couldn't be read until it has written a good save, and the browser then keeps the damaged text under `progress.unread`. A link writes one as it opens, so there the warning stays until the next good save, or a reload.

### Limits

- A press that moves less than 15 pixels is a tap, so a short drag can turn a stone the other way.
- A saved turn that the rules refuse is left out without a warning, and later turns may go with it.
- A browser has no lock on its storage. If two tabs save within a few milliseconds of each other, one of the saves can be lost.
- After a hinted or longer game, the panel offers a second or third lamp even if the town already has it.

## The rules, and how they're kept

**Proved, for any board**

- A turn moves a stone by a quarter circle in the way that was asked, and its partner the same way or the opposite way, as the rope has it. Nothing else moves, and neither of them does unless every neighbor of both faces them with a scoop. It makes no difference which of the pair is turned. Until the town is sealed, such a turn is always accepted.
- No two stones share a cell, or face each other with solid rock on both sides. Each stone that turns has room for its whole circle, clear of its partner's too.
- A refused turn changes nothing, and names exactly the stones that block the stone or its partner, each once.
- A town counts as sealed exactly when no scoop faces a tunnel. That's also exactly when the count of open tunnels is zero. A town's layout has the board's tunnels and no others, and one counts as windy exactly when a scoop faces it.
- Every town that can be played can be sealed from its start, in its "Fewest" turns and no fewer, and not without turning each of its pairs. The build solves each of the 24 named towns, and a dug town is checked as it opens.
- There are no dead ends. Until the town is sealed there's a hint, it's never a turn that would be refused, and it begins a shortest route from the current position. The number of turns that it gives is that route's length.
- Undo takes back exactly the last turn.
- A town that isn't sealed earns no lamp. A sealed one earns one if a hint is recorded, and otherwise three for a shortest route and two for any other. Recording an attempt never takes lamps away, and leaves the other towns' lamps and positions alone.
- When a tab's changes are made on top of a save, no town loses a lamp, and each has those that the changes earned. A town that they played in has the last game that was played there, and any other has its game and its put-aside game as they were. That the tab keeps the right changes is only tested.
- A game of any length that's recorded and replayed in the same town comes back as it was left, with its turns to undo and whether a hint was taken. Writing the progress as JSON and reading it back loses nothing. If a save has turns that the rules refuse, just those are left out, and replaying it never panics.
- Restart puts aside any game of at least one turn. That game stays in its own town, with every turn, until it's brought back, the town is sealed, or Restart puts aside another. It counts as hinted exactly if it had a hint, or one has been taken in its town since.
- A good save, which names only towns that exist, is never taken for damaged. A save with a name that the page never writes is never taken for good. That the player is told of damage, and that the good entries are kept, is only tested, but for one step: a list of entries is read without skipping any town that has a good one.
- Only one stone or pair is off its notch at a time, and a blocked one by two degrees at most. A stone's partner is off by just as much, and the opposite way if the rope is crossed.
- Restart plans a roll exactly when the stones don't stand as they began. The plan lasts from 0.25 to 1.2 seconds, moves one stone or pair at a time, each with room to turn, and ends at the start. Which way and how far each stone rolls is only tested, even after a game of one turn.
- A link that's accepted, and Next, always name a town that exists. Which town is only tested.

The compiler also checks that nothing writes to the browser's storage but `saving.write`, that the code which digs a town and shows it saves nothing, and that Restart and its roll play none of the three sounds.

**Where the proofs stop**

They're about the answers that the rules give, if they give one. None says that the page asks the rules at the right time and about the right game, that it draws their answers or keeps to a roll's time, or that a save reaches the browser's storage.

**Checked on every call**

A town that's dug goes through the proved solver before it's shown. That the diggers always come up with one that passes, and that it's large and hard enough, is only tested, on twelve plain numbers and fifteen river ones, including one that gets the spare town. Another 12,000 river towns were tried once by hand.

**Only tested**

- That the search ends, and soon. No named town has more than 2,000 positions to search.
- That the page saves each turn and hint, restores the right town, records each Restart, and has Undo bring the old game back. Tests compare a plain model with 1,200 random steps in two tabs, some of them in R1, and with 216 series of three steps after a Restart. They also try a game of 49 turns, an old save and full storage.
- That each failed save warns, and that the next good one keeps what had failed. The model is compared with 1,000 more steps in two tabs, while storage fills and empties.
- That a window which is opening R57, in any of the three ways, erases no turn, hint, put-aside game or lamp of another's. A script tries that in real time, with that window's processor slowed twelve times.
- That no press reaches a town before it can be seen. A script clicks, taps and drags where each of R57's stones and buttons is about to be, and presses its keys. The town counts as seen from the second frame that has it.
- That a save with any one entry damaged opens as it would without that entry, warns the player and keeps the text. Tests try seven kinds of damage in each kind of entry, and a changed or added name at each depth.
- That a good link makes its town the last one played, that a bad one is reported and corrected, and that neither hides a damaged save.
- That a mark belongs to the position on the screen, and that a hint which shows has been counted. That's a `tested claim` in play.stet, which is tried after every event in the page's tests.
- That the planned roll has no leap in it, though after a long game each swing gets only a frame or two. That the stones are at rest at their start within a second and a half, even in a hidden tab or at one frame a second. That whatever the player does next ends the roll, and that it never runs under a mark or in an attempt that has begun, which is a second `tested claim`.
- That the outlines which are drawn keep clear of each other, even when a blocked stone rattles.
- That the markup says what the rules do: the scoops, the marks, the open tunnels, the counts and the lamps. Tests play the first twenty towns and the first eight river towns by following the hints, and play nine at random while reading the markup back.
- That the player sees it. Tests read the pixels of screenshots, in a few towns. Each stone is painted in its own space, at rest and while it's dragged. Rock hides a sealed tunnel and wind fills an open one. The rooms light up when the town is sealed, and the panel shows its lamps. Just the blockers turn red, just the hinted stone or pair turns green, and each arrow points the right way. The two kinds of rope differ in shape at 360 by 640.
- That a rope's path keeps off its stones' letters and tunnels, and that a click on it goes to the stone.
- That the named towns, town 19 and R7 haven't changed.
- Taps that slip, drags, interrupted drags, two fingers at once, and the keys. The keys are left to the browser while Alt, Ctrl or Meta is held. A held shortcut acts once, a held key does nothing to what gets the focus afterward, and no Enter or Space straight after the Next button changes the next town.
- That everything is in view in five common shapes of window. In 25 smaller ones, where the page may scroll, no stone or button is cut off or covered. The title is never behind the panel, and is hidden only in a low window. In five sizes of window, the warnings of full storage and of a damaged save cover no stone or button. Town 17's letters are at least 11 pixels at 320 by 568. The rooms are centered in the window, except in a low one, where the panel would hide them. In five sizes of window, the map's heading and the town that has the focus stay in view as Tab goes through the towns.

**Not checked**

No test times the digger. By hand, the river towns that use all of its tries took about 0.7 seconds more to open than town 1 did, in Chromium on a server, and most take under 0.2. No phone has been tried.

The tests' clock stands still while the page works. By hand, in Chromium on a server, the stones were at rest 1.2 seconds after Restart in a game of 50 turns, and 1.4 seconds after it in one of 98,000.

The tests' browser doesn't play CSS animations, so nothing checks how long a fade takes, or which way the wind's dashes and the hint's arrow travel. No test wakes an old page by the browser's Back button. Nothing checks how the sounds sound, and nobody has tried the page with a screen reader.

## The code

| In site/src | What it has |
|-|-|
| rules/ | The board, the solver, a game and its way back, the towns, the two diggers, the saves and the changes to them. It has no vars or views |
| play.stet, motion.stet | The game on the screen, the one stone or pair that's moving, and the clock of Restart's roll |
| saving.stet | All that's read from the browser's storage or written there, and the changes that are waiting for room |
| presses.stet | Drops the presses that weren't aimed at what they land on |
| scene/ | The drawing and its geometry, the plan of a roll, and the handles that turn the stones |
| app.stet, panel.stet, town_map.stet, help.stet, warnings.stet | The page around the drawing |
| helpers.tests, pictures.tests | Ways for tests to play the page and look at it. site/host/read_screenshot.py decodes their screenshots, which stay in tmp/screenshots |

Saved turns and links know a town only by its number, so changing a named town, a digger or the survey spoils them. In a save, R7 is 1000000007. A build from before the river towns takes such entries for damage.

The page uses Stet's look, icons, dialog, notices, shortcuts and tooltips. It draws its own warning of a failed save, since Stet's notice doesn't come back after Dismiss. It leaves out toasts, which would lie over the buttons or the stones on a phone. It also leaves out extra/undo, which keeps copies of a value, because a game's list of turns is already its history, its score and its save.
