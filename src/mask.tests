import ./model
import ./samples { SmallRect, read_at, rect, small_camera }

test "a pixel in two defects is lost once" {
  camera = Camera {
    sensors: [rect(0, 0, 10, 10)],
    defects: [rect(4, 0, 1, 10), rect(0, 4, 10, 1), rect(4, 0, 1, 10)],
  }

  expect Mask(camera).live_area() == 81
}

test "the largest camera is counted exactly" {
  sensor = rect(-max_coordinate, -max_coordinate, 2 * max_coordinate, 2 * max_coordinate)
  expect Mask(Camera { sensors: [sensor], defects: [rect(0, 0, 1, 1)] }).live_area()
    == 3_999_999_999_999_999_999
}

test "the mask agrees with the model on each pixel" (
  sensors: List<SmallRect>,
  defects: List<SmallRect>,
) {
  camera = small_camera(sensors, defects)
  mask = Mask(camera)
  var live_area = 0
  for x in -5..11 {
    for y in -5..11 {
      expect read_at(read_at(mask.is_live, x), y) == model.is_live(camera, x, y)
      if model.is_live(camera, x, y) { live_area += 1 }
    }
  }

  expect mask.live_area() == live_area
}
