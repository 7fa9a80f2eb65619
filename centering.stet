// What centering means for either shape.

import ./position { Position }
import ./window { Point }

// Returns the covered points that are required or have a positive weight. They're all marked as
// required, so that the code that keeps required points in a window can keep these.
pub fn subjects_of(points: [Point], covered: [Size]) -> List<Point> {
  proved require every i in covered { i < points.size }
  claim are_subjects(result, points, covered)

  covered
    .map(i => points[i])
    .filter(point => point.is_required or point.weight > 0)
    .map(point => Point { ..point, is_required: true })
}

pub spec fn are_subjects(subjects: [Point], points: [Point], covered: [Size]) -> Bool {
  (every subject in subjects {
    subject.is_required
      and any i, point in points { covered.has(i) and is_subject_for(subject, point) }
  })
    and every i, point in points {
      if covered.has(i) and (point.is_required or point.weight > 0) {
        any subject in subjects { is_subject_for(subject, point) }
      }
    }
}

pub spec fn is_subject_for(subject: Point, point: Point) -> Bool {
  subject.x == point.x and subject.y == point.y and (point.is_required or point.weight > 0)
}

// Returns the penalties that aren't covered. A window that keeps its subjects and stays clear of
// these can't lose weight by moving.
pub fn dodged_penalties(points: [Point], covered: [Size]) -> List<Point> {
  proved require every i in covered { i < points.size }
  claim are_dodged(result, points, covered)

  var is_covered = List.filled(points.size, false)
  for k, i in covered {
    invariant is_covered.size == points.size
      and every j in 0..points.size { is_covered[j] == covered[..k].has(j) }

    is_covered[i] = true
  }

  var dodged = List<Point>()
  for i, point in points {
    if point.weight < 0 and not is_covered[i] { dodged.push(point) }
  }

  dodged
}

pub spec fn are_dodged(penalties: [Point], points: [Point], covered: [Size]) -> Bool {
  (every penalty in penalties {
    any i, point in points { point == penalty and point.weight < 0 and not covered.has(i) }
  })
    and every i, point in points {
      if point.weight < 0 and not covered.has(i) { penalties.has(point) }
    }
}

// The square of the distance, times the squares of both denominators.
pub spec fn scaled_gap(a: Position, b: Position) -> Int {
  x = a.x_numerator.value() * b.denominator.value() - b.x_numerator.value() * a.denominator.value()
  y = a.y_numerator.value() * b.denominator.value() - b.y_numerator.value() * a.denominator.value()
  x * x + y * y
}

pub spec fn is_no_farther(position: Position, other: Position, aim: Position) -> Bool {
  scaled_gap(position, aim) * (other.denominator.value() * other.denominator.value())
    <= scaled_gap(other, aim) * (position.denominator.value() * position.denominator.value())
}
