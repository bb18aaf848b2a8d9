import ./samples { bench }

test "rows start half a spacing below the crest, and are measured down the slope" {
  expect Grid(bench(90.0, 0.0, 10.0), 2.0).rows == 5
  expect Grid(bench(30.0, 0.0, 10.0), 2.0).rows == 10
  expect Grid(bench(90.0, 0.0, 0.4), 1.0).rows == 0
}

// A float makes the 30° face a hair over 10 m long, and puts the row at 4.95 m a hair off too.
test "a row that's exactly at the toe isn't drilled" {
  expect Grid(bench(30.0, 0.0, 5.0), 4.0).rows == 2
  expect Grid(bench(90.0, 0.0, 4.95), 3.3).rows == 1
  expect Grid(bench(90.0, 0.0, 4.951), 3.3).rows == 2
}

test "each row's bolts in 100 m are rounded up" {
  expect Grid(bench(90.0, 0.0, 10.0), 2.5).bolts_per_100_m() == 4 * 40
  expect Grid(bench(90.0, 0.0, 10.0), 3.3).bolts_per_100_m() == 3 * 31
}

// At its five rows, this wedge is 9.9, 7.7, 5.5, 3.3 and 1.1 m wide.
test "each row gives a wedge its width there over the spacing, or one more" {
  expect Grid(bench(90.0, 0.0, 10.0), 2.0).bolts_in(11.0) == :whole(4 + 3 + 2 + 1 + 0, 15)
}

test "a row that's a whole number of spacings wide has that many bolts" {
  expect Grid(bench(90.0, 0.0, 10.0), 2.0).bolts_in(20.0) == :whole(9 + 7 + 5 + 3 + 1, 30)
}

test "a block per metre gets rows over spacing, unrounded" {
  expect Grid(bench(90.0, 0.0, 12.0), 4.0).bolts_in(none).fewest_and_most() == (0.75, 0.75)
}
