import shading { direction }
import ../rules/honeycomb { Way, below, cell_count }

test "every place near a cell's center is in that cell" {
  for at in 0..cell_count {
    for k in 0..7 {
      expect spot_at(center_of(at) + direction(F32(k)) * 0.49) == at
    }
  }
}

test "neighbors are one cell apart, and the lower one is drawn lower" (at: Spot, way: Way) {
  lower = below(at, way) else return
  step = center_of(lower) - center_of(at)
  expect abs(step.length() - 1) < 0.001 and step.y > 0.49
}

test "no cell covers a place outside the tank" {
  for place in [vec2(-1, 9), vec2(9, -1), vec2(tank_size.x, 9), vec2(9, tank_size.y + 0.1)] {
    expect spot_at(place) is none
  }
}
