test "a refusal that's about limits reads as a sentence" {
  expect "{Refusal.disk_too_large}" == "a disk on whole numbers can be at most 1,000,000 across"
  expect "{Refusal.no_room}" == "the bounds have no room for the window"

  start = "the required points would fit, but no position within the limits covers"
  expect "{Refusal.beyond_limits([4])}" == "{start} point 4"
  expect "{Refusal.beyond_limits([0, 2])}" == "{start} points 0 and 2"
  expect "{Refusal.beyond_limits([0, 2, 3, 7])}" == "{start} points 0, 2, 3 and 7"
}
