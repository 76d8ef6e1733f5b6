// Pools to start from.
import ./scene { Ripple, Scene }

pub table Preset | label: Str {
  lagoon         | "Lagoon"
  lido           | "Lido"
  raindrops      | "Raindrops"
  shallows       | "Shallows"
  hammam         | "Hammam"
  night          | "Night swim"
}

pub fn Preset.scene(self) -> Scene {
  match self {
    :lagoon => lagoon
    :lido => lido
    :raindrops => raindrops
    :shallows => shallows
    :hammam => hammam
    :night => night
  }
}

const lagoon = Scene {
  depth: 140,
  ripples: [
    Ripple { x: 190, y: 280, wavelength: 20, tempo: 17, reach: 120 },
    Ripple { x: 780, y: 220, wavelength: 15, tempo: 21, reach: 120 },
    Ripple { x: 560, y: 780, wavelength: 24, tempo: 14, reach: 120 },
    Ripple { x: 240, y: 740, wavelength: 10, strength: 35, tempo: 26, reach: 110 },
  ],
}

const lido = Scene {
  depth: 170,
  glaze: :lido,
  tile_size: :large,
  ripples: [
    Ripple {
      x: 120,
      y: 500,
      kind: :swell,
      heading: 80,
      wavelength: 29,
      strength: 30,
      tempo: 15,
      reach: 140,
    },
    Ripple { x: 700, y: 180, wavelength: 22, strength: 40, tempo: 19, reach: 130 },
    Ripple { x: 450, y: 830, wavelength: 17, strength: 35, tempo: 24, reach: 120 },
    Ripple { x: 880, y: 700, wavelength: 9, strength: 25, tempo: 34, reach: 110 },
  ],
}

const raindrops = Scene {
  depth: 135,
  sun_height: 80,
  seconds: 6,
  glaze: :cobalt,
  tile_size: :mosaic,
  ripples: [
    Ripple { x: 300, y: 420, wavelength: 10, strength: 95, tempo: 40, reach: 70 },
    Ripple { x: 660, y: 620, wavelength: 12, strength: 90, tempo: 32, reach: 70 },
    Ripple { x: 820, y: 260, wavelength: 9, strength: 75, tempo: 48, reach: 45 },
  ],
}

const shallows = Scene {
  depth: 70,
  sun_height: 40,
  sun_direction: 20,
  glaze: :sand,
  tile_size: :large,
  ripples: [
    Ripple {
      x: 300,
      y: 250,
      kind: :swell,
      heading: 165,
      wavelength: 17,
      strength: 40,
      tempo: 20,
      reach: 130,
    },
    Ripple {
      x: 750,
      y: 400,
      kind: :swell,
      heading: 210,
      wavelength: 23,
      strength: 35,
      tempo: 16,
      reach: 130,
    },
    Ripple { x: 480, y: 780, wavelength: 15, strength: 60, tempo: 24, reach: 140 },
  ],
}

const hammam = Scene {
  depth: 140,
  glaze: :jade,
  tile_size: :mosaic,
  seconds: 15,
  ripples: [
    Ripple { x: 250, y: 500, wavelength: 22, strength: 65, tempo: 12, reach: 110 },
    Ripple { x: 750, y: 500, wavelength: 22, strength: 65, tempo: 12, reach: 110 },
    Ripple { x: 500, y: 500, wavelength: 15, strength: 65, tempo: 17, reach: 110 },
  ],
  sun_height: 90,
}

const night = Scene {
  depth: 220,
  sun_height: 65,
  seconds: 20,
  glaze: :slate,
  tile_size: :large,
  ripples: [
    Ripple { x: 150, y: 700, wavelength: 33, strength: 35, tempo: 8, reach: 130 },
    Ripple { x: 620, y: 200, wavelength: 26, strength: 35, tempo: 11, reach: 130 },
    Ripple { x: 850, y: 760, wavelength: 16, strength: 30, tempo: 14, reach: 120 },
  ],
}
