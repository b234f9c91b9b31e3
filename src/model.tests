// A slow, obvious version of the spec, which visits each pixel and calls none of the real code.
import ./sky { Camera, Rect }

pub fn has(rect: Rect, x: Int, y: Int) -> Bool {
  rect.left <= x < rect.right and rect.bottom <= y < rect.top
}

pub fn is_live(camera: Camera, x: Int, y: Int) -> Bool {
  camera.sensors.any(sensor => has(sensor, x, y))
    and not camera.defects.any(dead => has(dead, x, y))
}
