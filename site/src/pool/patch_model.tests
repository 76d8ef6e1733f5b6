// A slow, plain account of where a patch lies, which shares no code with footprint.stet.
import ./patch { Patch }
import ./scene { Shape }

// Whether the pixel's center is in the rectangle.
pub fn is_inside(patch: Patch, shape: Shape, zoom: Int, x: Int, y: Int) -> Bool {
  (width, height) = (shape.width * zoom, shape.height * zoom)
  2 * patch.left * width <= 100 * (2 * x + 1) <= 2 * (patch.left + patch.width) * width
    and 2 * patch.top * height <= 100 * (2 * y + 1) <= 2 * (patch.top + patch.height) * height
}

// How far across the soft edge the pixel's center is. That's 0 in the patch, and over 1 beyond.
pub fn across_edge(patch: Patch, shape: Shape, zoom: Int, x: Int, y: Int) -> F64 {
  across = centimeters_outside(patch.left, patch.width, shape.width, zoom, x)
  down = centimeters_outside(patch.top, patch.height, shape.height, zoom, y)
  across.hypot(down) / F64(patch.edge)
}

fn centimeters_outside(start: Int, length: Int, side: Int, zoom: Int, pixel: Int) -> F64 {
  center = (F64(pixel) + 0.5) / F64(zoom)
  (center - center.clamp(F64(start * side) / 100.0, F64((start + length) * side) / 100.0)).abs()
}
