// The named towns, from the easiest to the hardest. sketch.stet says how to read their pictures.
import ./board { Board }
import ./sketch
import ./town { Town }

pub data Place { name: Text, saying: Text, start: Board }

pub const named: List<Place> = [
  place(
    "Doorstep",
    "Cover the tunnel. A stone turns only while its neighbors face it with a scoop.",
    """
      .....
      o─.╷.
      .....
      """,
  ),
  place(
    "Three Sisters",
    "Find the one stone that is free, and work outward from it.",
    """
      .......
      o┐.┐.┐.
      ...o.o.
      """,
  ),
  place(
    "Goat's Rest",
    "Sometimes a sealed tunnel has to be opened again.",
    """
      .....
      .└o..
      ...o.
      o│.┴.
      .....
      """,
  ),
  place(
    "Four Millers",
    "Each miller waits on two others.",
    """
      ...o.
      o─.╵.
      .....
      .┤.┤.
      ...o.
      """,
  ),
  place(
    "Dovecote",
    "The middle stone needs three scoops at once.",
    """
      .....o.
      o│.┘.┴.
      .......
      ..o┤...
      .......
      """,
  ),
  place(
    "Crossways",
    "Every road in town goes through the middle.",
    """
      ...o...
      ...─...
      .....o.
      .┬.╵.┤.
      .o.....
      ..o┤...
      .......
      """,
  ),
  place(
    "Old Oven",
    "The far ends are a long way from each other.",
    """
      .....o.
      .╷.┐.┴.
      ...o...
      .─..o┤.
      .o.....
      """,
  ),
  place(
    "Winepress",
    "A stone with one scoop can free only one neighbor at a time.",
    """
      .....o.
      o┬.╴.┴.
      .......
      .┬.│...
      .o.o...
      """,
  ),
  place(
    "Barley Hollow",
    "Two scoops in a line can free the stones on both sides.",
    """
      .....o.
      o┤.┤.┤.
      .......
      o─.╶.╶o
      .......
      """,
  ),
  place(
    "The Loom",
    "Back and forth, like a shuttle.",
    """
      .....o.
      o┤...─.
      .......
      .╶.┌.╵.
      ...o...
      o┤...├o
      .......
      """,
  ),
  place(
    "Crooked Stair",
    "Think about which door has to be shut last.",
    """
      .......
      ...╷.─o
      .o.....
      .╵.┘.┤.
      .....o.
      .│.┤...
      .o.o...
      """,
  ),
  place(
    "Sweetwater",
    "The well-keeper does this every night, in the dark.",
    """
      .....o...
      ..o┬.│...
      .......o.
      o─.┬.┌.┤.
      .........
      ..o╴.╴...
      .........
      """,
  ),
  place(
    "Long Gallery",
    "What you do at one end is felt at the other.",
    """
      .o.....o.
      .┴.┌.└.│.
      .........
      .├.┌.└.╷.
      .o.o...o.
      """,
  ),
  place(
    "Nine Monks",
    "No monk takes two steps in a row.",
    """
      .o.o.o.
      o╵.┘.┤.
      .......
      .└.╵.┬o
      .......
      .╵.┘.─o
      .......
      """,
  ),
  place(
    "Candle Gate",
    "Ten stones, and not one of them idle.",
    """
      .o.o.o.o.
      .├.│.┘.┤.
      .........
      .┌.╶.┘.┐.
      .........
      .─.....─.
      .o.....o.
      """,
  ),
  place(
    "Salt Eye",
    "The miners built it to keep out an army.",
    """
      .....o.....
      ..o─.│.─o..
      ...........
      o─.┘.┘.┴.─o
      ...........
      ..o┴.└.╵...
      .......o...
      """,
  ),
  place(
    "Ox Horns",
    "Two horns, and a thick skull between them.",
    """
      ...o...o.o.
      o─.╵...├.│.
      ...........
      .├.├.┌.┌.╶o
      .o.........
      ..o│.╴.╴...
      ...........
      """,
  ),
  place(
    "Deep Well",
    "The oldest town of all. Take your time.",
    """
      .o...o...
      .├.┌.┌.│o
      .........
      o┐.┐.┐.┬o
      .........
      o─.╶.╶.│.
      .......o.
      """,
  ),
]

pub const named_river: List<Place> = [
  place(
    "Ferry Steps",
    "A straight rope turns two stones the same way. Both have to be free.",
    """
      .o.o.
      .┤.┤.
      ..↘..
      .┤.┐.
      .o...
      """,
  ),
  place(
    "Eel Trap",
    "A crossed rope turns its two stones opposite ways.",
    """
      .....o.
      o─.┘.┘.
      ....⤢..
      .┤.┘...
      .o.....
      """,
  ),
  place(
    "Towpath",
    "A pair waits on the neighbors of both.",
    """
      .o.....
      .╴.┘.─.
      ....↙..
      .├.├.┴o
      .o.o...
      """,
  ),
  place(
    "Two Herons",
    "Each pair stands in the other's way.",
    """
      .....o.o.
      .┐.┐.┘.┴.
      ..↘...↙..
      ..o┐.┘...
      .........
      ...├.├o..
      ...o.....
      """,
  ),
  place(
    "Netmakers",
    "One rope is straight, and one is crossed. Look before you pull.",
    """
      ...o.o...
      ...├.├.┬o
      .o↙...⤡..
      .├.┐.┐.─o
      .........
      o┤.─.╶...
      .........
      """,
  ),
  place(
    "Great Weir",
    "Three ropes hold back the whole river.",
    """
      .o.....o.
      .─.┐.┘.┤.
      .........
      .┘.┐.┘.┐.
      ..⤢.⤢.↙..
      .├.┤.┤.┴o
      .o.o.o...
      """,
  ),
]

fn place(name: Str, saying: Str, picture: Str) -> Place {
  Place { name, saying, start: sketch.board(picture) }
}

pub fn Place.town(self) -> Town { Town.of(@start) else panic("{@name} can't be sealed") }

// The build solves every town, so none that can't be sealed gets past the prover.
const can_all_be_sealed: Bool = (named + named_river).all(place => Town.of(place.start) is not none)

pub proof fn every_named_town_can_be_sealed() { claim can_all_be_sealed }
