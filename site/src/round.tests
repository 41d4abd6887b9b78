expect are_neighbors(15, 0) and are_neighbors(3, 4)
expect not are_neighbors(14, 0) and not are_neighbors(3, 3)

test "a beat's partners reach across the end of the loop" {
  expect Water.calm.partners(14) == [2, 6, 10]
  expect Water.breezy.partners(15) == [1, 5, 7, 9, 13]
  expect Water.choppy.partners(0) == [3, 5, 8, 11, 13]
}

test "the voice that came in earlier is the one that's further round" {
  expect Water.choppy.voices_on(1, 14) == some((Voice.first, Voice.second))
  expect Water.choppy.voices_on(0, 5) == some((Voice.third, Voice.second))
  expect Water.choppy.voices_on(0, 4) is none
}
