import ./reader { indexes_in }

expect citation([3]) == "#4"
expect citation([0, 1, 2, 3, 4, 5, 6, 7]) == "#1, #2, #3, #4, #5, #6, #7, #8"
expect citation([0, 3, 8, 13, 18, 23, 28, 33, 38, 43, 44]) == "#1, #4, #9, ..., #44, #45"

type Small = Int where 1 <= it <= 12

test "a citation names exactly the cited polls" (stretches: List<(Small, Small)>) {
  var cited: List<Int> = [0]
  for (count, step) in stretches {
    for _ in 0..count { cited.push(cited[cited.size - 1] + step) }
  }

  expect indexes_in(citation(cited)) == cited
}
