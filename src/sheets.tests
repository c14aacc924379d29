// The size of a sheet. The tests of what's on it are in sheet_tests/.
import ./sheet_tests/reading { sheets_of }

test "a sheet is as long as its paper, unless the rack is too tall to read there" {
  expect sheets_of("rack A height=52 depth=600", :a4)[0].drawing.height == 297.0
  expect sheets_of("rack A height=100 depth=600", :a4)[0].drawing.height > 440.0
}

test "each paper holds the rack that README.md says, and none taller" {
  (paper, tallest) = each((Paper.a3, 81), (Paper.a4, 53), (Paper.letter, 49), (Paper.tabloid, 83))
  for (height, fits) in [(tallest, true), (tallest + 1, false)] {
    for sheet in sheets_of("rack A height={height} depth=600", paper) {
      expect (sheet.drawing.height < paper.height + 0.001) == fits
    }
  }
}
