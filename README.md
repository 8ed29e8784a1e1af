# Roll the Stone Doors

An underground town closes for the night with round stone doors, set so tightly that their rims interlock. A stone can turn only while each of its neighbors faces it with a scoop. Turn them until solid rock covers every tunnel, and the lamps come on in the rooms below.

There are eighteen named towns, which take from 2 to 50 turns, and after those the page digs new ones. It's written in Stet, whose pages are experimental. It has only been tried in Chromium.

    stet run --watch    # serves it at http://127.0.0.1:8080, and needs Node 22.15 or later
    stet test           # runs the tests, some of them in Chromium
    stet prove          # proves the claims
    stet release        # writes the site to site/dist

## How to play

- Drag a stone round, or tap its right side to turn it clockwise and its left side to turn it back. By keyboard, Tab to a stone and use the left and right arrows. `?` lists the other keys.
- A stone has four notches, and each notch is one turn. A drag counts the shorter way round, and stops at the notch that seals the town. Refused turns and undone turns don't count.
- A town earns one lamp for being sealed, two if no hint was taken, and three if it also took the fewest turns. Restart begins a clean attempt, and Undo brings the old one back until you turn a stone or leave.
- Any town can be played at any time. The browser keeps your lamps and your position in each. An address such as `?town=23` is the same town for everyone.

## The rules, and how they're kept

**Proved, for any board**

- A turn moves one stone by one notch, and only if every neighbor faces it with a scoop. No two stones ever overlap, and a stone that turns has room for its whole circle.
- A refused turn changes nothing, and names exactly the stones that block it.
- A town counts as sealed exactly when no scoop faces a tunnel.
- Every town that can be played can be sealed from its start, and no route is shorter than its "Fewest". The build solves each of the eighteen named towns.
- There are no dead ends. Until the town is sealed there's a hint, it's never a turn that would be refused, and it begins a shortest route from the current position. The number of turns that it gives is that route's length.
- Undo takes back exactly the last turn. Three lamps are earned exactly by a shortest route with no hint recorded, and recording an attempt never takes lamps away.
- The angle that's worked out for drawing is zero for all stones but one, and at most two degrees for a blocked stone.

These proofs are about calls that return. That the search ends, and soon, is only tested.

**Checked on every call**

A town that's dug goes through the proved solver before it's shown. That the digger always comes up with one that passes is only tested.

**Only tested**

- That the outlines which are drawn keep clear of each other, even when a blocked stone rattles.
- That the page draws what the rules say: the scoops, the marks on blockers, the hint's arrow, the open tunnels, the counts and the lamps. Tests play the first twenty towns by following the hints, and play five at random while reading the drawing back.
- Taps, drags, interrupted drags, two fingers at once, the keys, saving, and the layout in five shapes of window.

Nothing checks how the sounds sound, and nobody has tried the page with a screen reader.

## The code

| In site/src | What it has |
|-|-|
| rules/ | The board, the solver, a game, the towns and the digger. It has no vars or views |
| play.stet, motion.stet | The game on the screen, and the one stone that's moving |
| scene/ | The drawing and its geometry, and the handles that turn the stones |
| app.stet, panel.stet, town_map.stet, help.stet | The page around the drawing |

Saved turns and links know a town only by its number, so changing a named town or the digger spoils them.

The page uses Stet's look, icons, dialog, shortcuts and tooltips. It leaves out extra/undo, which keeps copies of a value, because a game's list of turns is already its history, its score and its save.
