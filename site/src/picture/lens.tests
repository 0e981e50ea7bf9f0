import ../rules/honeycomb { cell_count }
import ../world/geometry { center_of }

test "the lens stays in the picture, shows its focus in its middle, and never hides it" {
  for at in 0..cell_count {
    lens = Lens(center_of(at))
    (near, far) = (lens.center - camera.top_left, camera.top_left + camera.size - lens.center)
    expect min(min(near.x, near.y), min(far.x, far.y)) >= lens_radius
    expect lens.source_of(lens.center) == center_of(at)
      and not lens.covers(center_of(at), margin: 2)
  }
}
