// Where each olive lies in the drawing of the jar.
import random
import ../../share/olives { one_olive }

// An entry, as far as the drawing is concerned.
pub data Holding { id: Text, parts: Int, is_mine: Bool }

// `fraction` is below 1 for the part of an olive that an average leaves over.
pub data Olive { key id: Text, holder: Text, fraction: F64, is_mine: Bool, shade: Int, tilt: Int }

pub data Point { x: F64, y: F64 }

// The window in the jar's belly is a circle.
pub const window = Point { x: 160.0, y: 268.0 }
pub const window_radius = 92.0

// Mixes the olives by a fixed seed, so they don't jump about each time that they're drawn.
pub fn mixed(holdings: [Holding]) -> List<Olive> {
  var olives = List<Olive>(), dice = random.new(7)
  for holding in holdings.sorted_by(holding => holding.id) {
    for number in 0..holding.parts.ceil_div(one_olive) {
      olives.push(Olive {
        id: "{holding.id}/{number}",
        holder: holding.id,
        fraction: F64(min(one_olive, holding.parts - number * one_olive)) / F64(one_olive),
        is_mine: holding.is_mine,
        shade: dice.below(3),
        tilt: dice.below(180),
      })
    }
  }

  dice.shuffle(edit olives)
  olives
}

// Returns the largest size at which this many olives fit in the window.
pub fn radius_for(count: Int) -> F64 {
  var radius = 17.0
  while points(radius).size < count { radius *= 0.94 }
  radius
}

// The places for olives of this size, from the bottom up and from the middle out.
pub fn points(radius: F64) -> List<Point> {
  reach = window_radius - radius
  var found = List<Point>(), depth = reach * 0.93
  while depth > -reach {
    half_width = (reach * reach - depth * depth).sqrt()
    count = (half_width / radius).floor().to_int_clamped(0, 1_000) + 1
    for column in 0..count {
      found.push(Point { x: window.x + F64(2 * column + 1 - count) * radius, y: window.y + depth })
    }

    depth -= radius * 1.75
  }

  found.sorted_by(point => (-point.y, (point.x - window.x).abs()))
}

test "an average's remainder is a smaller olive" {
  olives = mixed([Holding { id: "a", parts: one_olive * 5 / 2, is_mine: true }])
  expect olives.size == 3 and olives.sum(olive => olive.fraction) == 2.5
}

test "any number of olives fit in the window" {
  count = each(0, 1, 30, 2_000)
  radius = radius_for(count)
  expect points(radius).size >= count
  expect points(radius).all(point => {
    (point.x - window.x).hypot(point.y - window.y) + radius < window_radius + 0.01
  })
}
