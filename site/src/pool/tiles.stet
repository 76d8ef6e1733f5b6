// The colors of the tiled floor, before any light falls on it.
import random
import ./color { Color }
import ./field { Zoom, steps_per_pixel }
import ./floor { wrap }
import ./scene { Scene }

// The grout is looked up at eighths of a pixel, so that it sways without jerking.
const steps_per_sample = steps_per_pixel / 8
const lane_centimeters = 10.0

// What lies at one position along an axis. `face` is 0 in the grout and 1 well inside a tile.
type Sample { tile: Int, face: F64 }

pub type Tiling {
  across: List<Sample>,
  down: List<Sample>,
  columns: Int,
  colors: List<Color>,
  grout: Color,
}

pub fn Tiling.new(scene: Scene, zoom: Zoom) -> Tiling {
  side = scene.tile_size.millimeters
  (columns, rows) = (scene.shape.width * 10 / side, scene.shape.height * 10 / side)
  Tiling {
    across: samples(scene.shape.width, side, zoom),
    down: samples(scene.shape.height, side, zoom),
    columns,
    colors: glaze_tiles(scene, columns, rows),
    grout: Color.from_hex(scene.glaze.grout),
  }
}

fn samples(centimeters: Size, side_millimeters: Int, zoom: Zoom) -> List<Sample> {
  side = F64(side_millimeters) / 10.0
  half_grout = 0.05 + 0.011 * side
  bevel = max(0.1, 1.2 / F64(zoom))
  List.filled_by(centimeters * zoom * 8, at => {
    position = (F64(at) / 8.0 + 0.5) / F64(zoom)
    inside = position.floor_mod(side)
    Sample {
      tile: (position.floor_mod(F64(centimeters)) / side).to_int_clamped(),
      face: ((min(inside, side - inside) - half_grout) / bevel + 0.5).clamp(0.0, 1.0),
    }
  })
}

fn glaze_tiles(scene: Scene, columns: Int, rows: Int) -> List<Color> {
  (pale, deep) = (Color.from_hex(scene.glaze.pale), Color.from_hex(scene.glaze.deep))

  // The seed is fixed, so that every frame has the same floor.
  var kiln = random.new(7)
  List.filled_by(columns * rows, at => {
    color = pale.mixed(deep, kiln.float())
    lane = scene.glaze.lane else return color
    is_in_lane = if columns > rows {
      is_central(at / columns, rows, scene)
    } else {
      is_central(at % columns, columns, scene)
    }

    if is_in_lane { color.filtered_by(Color.from_hex(lane)) } else { color }
  })
}

// A tile that's half in the lane counts, or ten rows of large tiles would have no lane.
fn is_central(tile: Int, count: Int, scene: Scene) -> Bool {
  F64((2 * tile + 1 - count).abs() * scene.tile_size.millimeters) / 10.0 <= lane_centimeters
}

// The floor's color at a point, which is given in `steps_per_pixel`.
pub inline fn Tiling.color_at(self, x: Int, y: Int) -> Color {
  claim identical(result, @color_under(x, y))

  across = @across[wrap(x.floor_div(steps_per_sample), @across.size)]
  down = @down[wrap(y.floor_div(steps_per_sample), @down.size)]
  @grout.mixed(@colors[down.tile * @columns + across.tile], across.face * down.face)
}

// The same for claims, which can only use it on some pixels if it has an answer for any tiling.
pub spec fn Tiling.color_under(self, x: Int, y: Int) -> Color {
  opaque
  across = sample_at(@across, x) else return @grout
  down = sample_at(@down, y) else return @grout
  tile = @colors.get(down.tile * @columns + across.tile) else return @grout
  @grout.mixed(tile, across.face * down.face)
}

spec fn sample_at(axis: [Sample], step: Int) -> Sample? {
  if axis.is_empty() { none } else { axis[step.floor_div(steps_per_sample).floor_mod(axis.size)] }
}

// Some neighboring columns or rows of pixels.
pub data Run { first: Int, last: Int }

pub fn Run.size(self) -> Int { @last - @first + 1 }

pub fn Run.halves(self) -> [Run; 2] {
  middle = (@first + @last) / 2
  [Run { first: @first, last: middle }, Run { first: middle + 1, last: @last }]
}

// Cuts the columns wherever one may have other colors than the last, with no sway.
pub fn Tiling.runs_across(self, columns: Run) -> List<Run> { runs(@across, columns) }

pub fn Tiling.runs_down(self, rows: Run) -> List<Run> { runs(@down, rows) }

fn runs(axis: [Sample], pixels: Run) -> List<Run> {
  spacing = steps_per_pixel / steps_per_sample
  var found = List<Run>(), first = pixels.first
  for last in pixels.first..=pixels.last {
    if last == pixels.last or axis[(last + 1) * spacing] != axis[last * spacing] {
      found.push(Run { first, last })
      first = last + 1
    }
  }

  found
}
