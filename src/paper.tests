fn measures(width: Int, height: Int, number_sizes: [Int] = [14]) -> Measures {
  Measures { width, height, number_sizes }
}

test "a page is on its side only if that draws it larger" {
  expect Paper.a4.page_for(measures(1001, 1000)) == Page { width: 297, height: 210 }
  expect Paper.a4.page_for(measures(1000, 1000)) == Page { width: 210, height: 297 }
  expect Paper.a4.page_for(measures(1000, 1001)) == Page { width: 210, height: 297 }
}

test "one pixel too many, either way, takes the next paper" {
  // These many pixels fill the long and the short side, when 14 of them are 6 points.
  rooms = [(1832, 1256), (2645, 1832), (3796, 2645), (5430, 3796), (7731, 5430)]
  for at, (long, short) in rooms {
    for (width, height) in [(long, short), (short, long)] {
      expect smallest_for([measures(width, height)]) == Paper.all[at]
      expect smallest_for([measures(width + 1, height)]) == Paper.all.get(at + 1)
      expect smallest_for([measures(width, height + 1)]) == Paper.all.get(at + 1)
    }
  }
}

test "the smallest number of either sheet decides, at that sheet's own scale" {
  (plain, with_small) = (measures(1800, 1000), measures(1800, 1000, [14, 11, 14]))
  expect smallest_for([plain, plain]) == :a4
  expect smallest_for([plain, with_small]) == :a3 and smallest_for([with_small, plain]) == :a3
  expect smallest_for([plain, measures(900, 1400, [11])]) == :a4
}
