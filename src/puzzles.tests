import ./ten_yards

test "a mirror image has no story, one hint, and the flipped solution in the usual order" {
  image = mirror_image("Grandmother", ten_yards.all[4]) else panic("it has no knock")
  expect image == Puzzle {
    title: "Grandmother",
    story: "",
    yard: ten_yards.all[4].yard.mirrored(),
    hints: ["Throw west on Fri 12."],
    solution: [
      `place c1 /`,
      `place c3 \`,
      "throw 12 west",
      "declare 8 Y south",
      "declare 9 X north",
    ],
  }
}

// Yards 6 to 8 rely on a knock too. When they're flipped, the two copies take each other's paths,
// which makes the same arrivals.
test "the first eight yards have a mirror image, and the flipped solutions of the rest lose" {
  for at, puzzle in ten_yards.all {
    expect (mirror_image("Image", puzzle) is not none) == (at < 8)
  }
}

test "mirroring twice gives back the yard and the moves of its solution" {
  for puzzle in ten_yards.all[..8] {
    image = mirror_image("Image", puzzle) else panic("it wins when it's flipped")
    again = mirror_image("Again", image) else panic("the original wins")
    expect again.yard == puzzle.yard
    expect again.solution.sorted() == puzzle.solution.sorted()
  }
}
