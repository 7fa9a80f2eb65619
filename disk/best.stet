// What the disk's searches find, and the best of it so far.

import ../position { Position }
import ../window { Point }
import ./center { center_for }
import ./sites { Sites }
import ./turn { Spot }

// This center is in the room, and there the disk covers every required site and has at least this
// total.
pub data Known { center: Position, total: i128 }

// The best that any survey or turn has found. Of those that tie, the first wins.
//
// `known` is the last center that took the lead, and `spot` is a turn's if that has passed it
// since. Finding a spot's center takes many tallies, so that waits until the spot has won.
pub type Best { pub readonly total: i128?, pub readonly known: Known?, spot: Spot? = none }

pub fn Best.new(start: Known?) -> Best { Best { total: start?.total, known: start } }

pub fn Best.is_beaten_by(self, total: i128) -> Bool { total > (@total else return true) }

pub fn Best.offer_center(edit self, take known: Known) {
  if @is_beaten_by(known.total) { self = Best(known) }
}

pub fn Best.offer_spot(edit self, spot: Spot) {
  if @is_beaten_by(spot.total) { (@total, @spot) = (spot.total, spot) }
}

// Returns none if nothing was found. The sites have to be those of these points.
pub fn Best.winner(self, points: [Point], sites: Sites) -> Known? {
  spot = @spot else return @known
  Known { center: center_for(spot, points, sites.diameter, sites.room), total: spot.total }
}
