import ./frame { Hardware }
import ./test_helpers/list_model { cleated_wall, is_screwed_to_studs }
import ./plan { Picture }
import ./test_helpers/samples { picture_from_corner, wall_with_switch }

test "one hook goes to the center of the nearest stud" {
  expect nearest_shift(wall_with_switch([picture_from_corner(900, 1200)]), 0, [0]) == -150
  expect nearest_shift(wall_with_switch([picture_from_corner(2000, 1200)]), 0, [0]) == -850
}

test "two hooks share the difference between their spread and the studs'" {
  expect nearest_shift(wall_with_switch([picture_from_corner(0, 1500, :d_rings(410))]), 0, [0])
    == 950
  expect nearest_shift(
    wall_with_switch([picture_from_corner(0, 1500, :d_rings(each(420, 440)))]),
    0,
    [0],
  ) is none
}

test "a stud is passed over if the rest of the group would leave the wall" {
  expect nearest_shift(
    wall_with_switch([picture_from_corner(900, 1200), picture_from_corner(0, 0)]),
    0,
    [0, 1],
  ) == 250
}

type Place = Int where 0 <= it <= 700
type Spread = Int where 0 <= it <= 500

test "it finds studs whenever trying every place would" (
  left: Place,
  spread: Spread,
  centers: (Place, Place, Place),
) {
  hardware: Hardware = if spread == 0 { :sawtooth } else { :d_rings(spread) }
  var plan = wall_with_switch([picture_from_corner(left, 900, hardware, 20)])
  plan.wall.width = 1200
  plan.studs = [centers.0, centers.1, centers.2].map(center => Stud { center, width: 38 })
  good = List.filled_by(701, place => place).filter(place => {
    hanging = drilling.hanging(plan, picture_from_corner(place, 900, hardware, 20))
    hanging.blockage is none and not hanging.needs_studs
  })

  found = nearest_shift(plan, 0, [0])
  expect if found is some(shift) { good.has(left + shift) } else { good.is_empty() }
}

test "a cleat slides to the nearest place that a slow model would take" (seed: u64) {
  plan = cleated_wall(seed)
  picture = plan.pictures[0]
  :cleat(cleat) = picture.frame.hardware else panic("they all hang by cleats")
  moving = List.filled_by(plan.pictures.size, index => Size(index))
  nearest = List
    .filled_by(601, at => at - 300)
    .filter(x => plan.pictures.all(other => 0 <= other.left + x <= 300 - other.frame.width))
    .sorted_by(x => (x.abs(), x))
    .first_where(
      x => is_screwed_to_studs(plan, Picture { ..picture, left: picture.left + x }, cleat)
    )

  expect nearest_shift(plan, 0, moving) == nearest
}
