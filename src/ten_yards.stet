// The yards that come with the game.
import ./puzzles { Puzzle }
import ./yard { Yard }

const solutions_win: Bool = all.all(puzzle => puzzle.is_won_by_solution())

pub proof fn every_yard_can_be_won() { claim solutions_win }

// From easiest to hardest.
pub const all: List<Puzzle> = [
  Puzzle {
    title: "Last Tuesday",
    story: "Your friend came round for a game of catch last Tuesday, and you were out. Luckily, "
      + "there's a hoop. To see what goes wrong, type throw 12 east, and then play.",
    yard: Yard(
      `
        . . . . . . .
        . . . . . . .
        . T . X . C .
        . . . . . . .
        . . . . . . .
        `.lines(),
      shifts: [('X', -7)],
      deflector_limit: 0,
    ),
    hints: [
      "A ball that goes into the past has to have been seen there. You say so with declare.",
      "Thrown on Fri 12, the ball reaches the hoop on Sun 14, so it came out on Sun 7.",
    ],
    solution: ["throw 12 east", "declare 7 X east"],
  },
  Puzzle {
    title: "Round the pond",
    story: "The ball can't swim. You have one deflector, and place c4 / would set it on c4.",
    yard: Yard(
      `
        . . . . . C .
        . . ~ ~ . . .
        . . ~ ~ . . .
        T . X . . . .
        . . . . . . .
        `.lines(),
      shifts: [('X', -12)],
      deflector_limit: 1,
    ),
    hints: [
      "Turn the ball north when it's below the catcher.",
      "Count back from Tue 9, at a square a day, to find when it has to come out of the hoop.",
    ],
    solution: [`place f4 /`, "throw 13 east", "declare 3 X east"],
  },
  Puzzle {
    title: "Too far back",
    story: "One hoop overshoots, and the other goes the wrong way. A ball that's sent forward "
      + "comes out by itself, so you needn't declare it.",
    yard: Yard(
      `
        . . T . Y . .
        . . . . . . .
        . ~ ~ . . X .
        . ~ ~ . . . .
        . . . C . . .
        `.lines(),
      shifts: [('X', -14), ('Y', 2)],
      deflector_limit: 2,
    ),
    hints: [
      "Go forward first, and then back.",
      "The ball goes down column f, and along the bottom row.",
    ],
    solution: [`place f1 \`, `place f5 /`, "throw 12 east", "declare 5 X south"],
  },
  Puzzle {
    title: "Twice through",
    story: "One trip isn't enough. The post sends a ball straight back the way it came.",
    yard: Yard(
      `
        . . . . . . .
        . . . . ~ ~ .
        # . X . C . .
        . . . . . . .
        . . . . . . T
        `.lines(),
      shifts: [('X', -8)],
      deflector_limit: 1,
    ),
    hints: [
      "The catcher's square is plain grass on any other day, so the ball can roll over it.",
      "Each trip through the hoop needs a declaration of its own: one west, and one east.",
    ],
    solution: [`place g3 \`, "throw 13 north", "declare 11 X west", "declare 7 X east"],
  },
  Puzzle {
    title: "The grandfather paradox",
    story: "Copies that meet knock each other aside: each turns to its own right. A ball that "
      + "knocks its younger self away from the hoop can never have come back to do it.",
    yard: Yard(
      `
        . . / . . . .
        . ~ X . . . .
        T . / . . . .
        . . Y ~ . . .
        . ~ C ~ . . .
        `.lines(),
      shifts: [('X', -6), ('Y', -9)],
      deflector_limit: 2,
    ),
    hints: [
      "Turning at column d brings the ball back to c3 on the very day that it first got there.",
      "A wider turn takes two days longer, so throw two days sooner.",
    ],
    solution: [
      `place e1 \`,
      `place e3 /`,
      "throw 12 east",
      "declare 9 X north",
      "declare 8 Y south",
    ],
  },
  Puzzle {
    title: "A glancing blow",
    story: "This time you can't keep out of your own way. But what if the knock is what sends "
      + "the ball into the hoop?",
    yard: Yard(
      `
        . / X \ . . .
        . \ . . . T .
        . . . Y . . .
        . . . C . . ~
        . . . . . ~ ~
        `.lines(),
      shifts: [('X', -6), ('Y', -8)],
      deflector_limit: 0,
    ),
    hints: [
      "Suppose that something knocks the ball at d2. Where does it go, and where does it end up?",
      "The knocked ball goes round the ring counterclockwise, and gets back to d2 just in time.",
    ],
    solution: ["throw 13 west", "declare 11 X west", "declare 8 Y south"],
  },
  Puzzle {
    title: "Bank shot",
    story: "One deflector isn't enough here. Somebody will have to give the ball a push.",
    yard: Yard(
      `
        . . T . . . ~
        . . . . . . .
        / X . Y . . .
        \ . / . C . .
        . . . . . ~ ~
        `.lines(),
      shifts: [('X', -6), ('Y', -9)],
      deflector_limit: 1,
    ),
    hints: [
      "Save the deflector for the last turn, just above the catcher.",
      "The ball meets itself at c3. One copy is knocked into X, and the other into Y.",
    ],
    solution: [`place e3 \`, "throw 13 south", "declare 10 X west", "declare 7 Y east"],
  },
  Puzzle {
    title: "The ball from nowhere",
    story: "Every arrival has to be sent. Nobody said that it has to be thrown.",
    yard: Yard(
      `
        . . / X . \ .
        . . . . . . .
        T . . . . / .
        . . Y . . . .
        . . C . . . .
        `.lines(),
      shifts: [('X', -10), ('Y', -8)],
      deflector_limit: 0,
    ),
    hints: [
      "The ring is ten squares round, and X sends a ball ten days back. It only lacks a corner.",
      "Declare a ball that circles clockwise and sends itself. Your throw is its missing corner.",
    ],
    solution: ["throw 13 east", "declare 8 X east", "declare 8 Y south"],
  },
  Puzzle {
    title: "Two-way traffic",
    story: "Two balls, one track, and only one of them is yours.",
    yard: Yard(
      `
        ~ ~ . . . . .
        . T . . . \ .
        . . . . . C .
        . . \ . X . .
        . . . . . . .
        `.lines(),
      shifts: [('X', -10)],
      deflector_limit: 1,
    ),
    hints: [
      "Your deflector makes a third corner of the ring. A knock at c2 makes the fourth.",
      "A ball from nowhere goes round clockwise, and knocks yours round the other way.",
    ],
    solution: [`place f4 /`, "throw 12 east", "declare 7 X east", "declare 9 X west"],
  },
  Puzzle {
    title: "Three's a crowd",
    story: "One ball, one hoop, three trips. The catcher is so near, and so long ago.",
    yard: Yard(
      `
        ~ ~ . . . . .
        . . / . . . .
        . . \ X / T .
        . . . \ C . .
        ~ . . . . . ~
        `.lines(),
      shifts: [('X', -6)],
      deflector_limit: 2,
    ),
    hints: [
      "Throw south. The ball goes through the hoop heading north, then west, and then south.",
      "Two of its copies meet at d2, on Fri 12, before you've even thrown it.",
    ],
    solution: [
      `place e2 \`,
      `place f4 /`,
      "throw 13 south",
      "declare 11 X north",
      "declare 9 X west",
      "declare 7 X south",
    ],
  },
]
