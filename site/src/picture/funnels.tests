import ../helpers/tanks { brush, number }
import ../rules/honeycomb { spot }
import ../world/tools { Tool }
import ../world/world { World }

// Places a fifth of a cell apart, all round a tap.
fn places_around(at: Spot) -> List<Vec2> {
  List.filled_by(60 * 60, k => center_of(at) + vec2(F32(k % 60 - 30), F32(k / 60 - 40)) / 5)
}

fn is_erased_from(tap: Tap, place: Vec2) -> Bool {
  var world = World()
  world.taps.push(tap)
  brush(:erase).press(edit world, place)
  world.taps.is_empty()
}

test "the eraser takes a tap from wherever it's drawn, and leaves one that's outside its ring" {
  set_time_limit(120s)
  tap = Tap(each(spot(0, 5), spot(50, 20), spot(51, 20), spot(111, 61)), [number(6)], 1)
  places = places_around(tap.at)
  drawn = places.filter(place => Funnel.of(tap).color_at(place, 0.01).a > 0.5)
  expect drawn.size > 100
  expect drawn.filter(place => not is_erased_from(tap, place)) == []

  // The ring is drawn half a cell beyond the tool's radius.
  for place in places {
    if drawn.all(inside => (inside - place).length() > Tool.erase.radius + 0.5) {
      expect not is_erased_from(tap, place)
    }
  }
}
