fn at_miles(x: Int, y: Int) -> Point { Point { x: x * 10_000_000, y: y * 10_000_000 } }

expect miles_around([at_miles(0, 0), at_miles(3, 0), at_miles(3, 4)]) == 12
expect miles_around([at_miles(0, 0), at_miles(1, 1)]) == 3  // There and back is 2.83.
expect miles_around([at_miles(5, 5)]) == 0
expect miles_around([at_miles(-100, -100), at_miles(100, 100)]) == 566

test "each ruler stops at its own pegs and at those of coarser rulers" {
  pegs = [
    Peg { point: at_miles(0, 0), coarsest: :yearly },
    Peg { point: at_miles(3, 0), coarsest: :middle },
    Peg { point: at_miles(3, 4), coarsest: :yearly },
    Peg { point: at_miles(0, 4), coarsest: :daily },
  ]
  expect Ruler.all.map(ruler => miles_around(outline(pegs, ruler))) == [10, 12, 14]
}
