const three = Pattern { heights: [5, 3, 1] }

test "the list starts on the 1st, and repeats" {
  expect [1, 2, 3, 4, 31].map(date => three.height_on(date)) == [5, 3, 1, 5, 5]
}

test "an edit changes just the throw that it names" {
  expect three.with_height(1, 14).heights == [5, 14, 1]
  expect three.with_added(2).heights == [5, 3, 1, 2]
  expect three.without(1).heights == [5, 1]
}

test "an impossible edit changes nothing" {
  expect three.with_height(0, 0) == three and three.with_height(0, 15) == three
  expect three.with_height(3, 2) == three and three.without(3) == three
  expect three.with_added(0) == three
  expect Pattern { heights: [3] }.without(0).heights == [3]
  expect Pattern { heights: List.filled(7, 3) }.with_added(1).heights.size == 7
}
