import big { Integer }
import catchment { Position, place_disk }
import ./samples { at }

fn over_four(x: Int, y: Int) -> Position {
  Position(Integer.from_int(x), Integer.from_int(y), Integer.from_int(4))
}

test "a position that a caller makes equals a center at the same place, and no other" {
  center = place_disk([at(0, 0), at(3, 4)], 5).window.center
  expect over_four(6, 8) == center and Position.at(6, 8, 4) == center
  expect over_four(6, 9) != center and Position.at(6, 9, 4) != center
  expect Set.of([center, over_four(6, 8)]).size == 1
}
