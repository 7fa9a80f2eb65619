// A program that uses the package. It frames a photograph of a garden party, and then lights it.

import catchment { Point, place_disk, place_rectangle }

data Subject { name: Text, point: Point }

const party: List<Subject> = [
  Subject { name: "the host", point: Point { x: 10, y: 10, weight: 2, is_required: true } },
  Subject { name: "Ada", point: Point { x: 16, y: 18, weight: 5 } },
  Subject { name: "Ben", point: Point { x: 18, y: 12, weight: 4 } },
  Subject { name: "the dog", point: Point { x: 4, y: 7, weight: 3 } },
  Subject { name: "the bins", point: Point { x: 19, y: 9, weight: -6 } },
  Subject { name: "the band", point: Point { x: 40, y: 30, weight: 20 } },
]

fn names(covered: [Size]) -> Text { covered.map(i => party[i].name).join(", ") }

fn main() {
  var points = party.map(subject => subject.point)

  crop = place_rectangle(points, width: 12, height: 9)
  Console.print("Crop from {crop.window.corner} for {crop.total}: {names(crop.covered)}")

  light = place_disk(points, diameter: 10)
  Console.print("Aim at {light.window.center} for {light.total}: {names(light.covered)}")

  // The band is too far from the host to share the light.
  points[5].is_required = true
  _ = place_disk(points, diameter: 10) catch reason {
    Console.print("Can't light the band too: {reason}")
  }
}
