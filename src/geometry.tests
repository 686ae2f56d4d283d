test "a hole in the middle leaves a frame" {
  parts = Rect(0, 0, 10, 10).without([Rect(2, 3, 4, 5)])
  expect parts == [Rect(0, 0, 10, 3), Rect(0, 3, 2, 5), Rect(6, 3, 4, 5), Rect(0, 8, 10, 2)]
  expect parts.sum(part => part.area()) == 80
}

test "a hole that only touches takes nothing, and one that covers takes everything" {
  square = Rect(0, 0, 10, 10)
  expect square.without([Rect(10, 0, 5, 10), Rect(0, -5, 10, 5)]) == [square]
  expect square.without([Rect(-1, -1, 7, 12), Rect(4, 0, 6, 10)]).is_empty()
}
