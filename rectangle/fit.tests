import ../tests/samples { required }

test "required points may lie on opposite borders" {
  expect refusal([required(0, 3), required(4, 0), Point { x: 99, y: 99 }], 4, 3) is none
  expect refusal([], 0, 0) is none
}

test "a refusal names the outermost required points" {
  points = [required(2, 9), Point { x: -50, y: 50 }, required(5, 4), required(0, 5)]
  expect refusal(points, 4, 5) == :too_wide(3, 2)
  expect refusal(points, 5, 4) == :too_tall(2, 0)
}

test "a span may be larger than any Int" {
  points = [required(Int.min_value(), 0), required(Int.max_value(), 0)]
  expect refusal(points, Int.max_value(), 0) == :too_wide(0, 1)
}

test "a refusal reads as a sentence" {
  expect "{Refusal.too_wide(3, 2)}"
    == "required points 3 and 2 span more than the rectangle's width"
  expect "{Refusal.too_tall(2, 0)}"
    == "required points 2 and 0 span more than the rectangle's height"
}
