// Everything that someone chooses about a pool. Lengths are in centimeters. Angles are in degrees,
// and a direction goes clockwise from the top of the picture.
import json { Json }
import ./patch { Patches }
import ./rhythm { LoopSeconds, PacePercent, Tempo }

pub const most_ripples = 8

// A position across or down the picture, in thousandths, so that it suits every shape.
pub type Place = Int where 0 <= it <= 1000
pub type Direction = Int where 0 <= it < 360
pub type Wavelength = Int where 8 <= it <= 60
pub type Strength = Int where 1 <= it <= 100
pub type Reach = Int where 20 <= it <= 160
pub type Depth = Int where 20 <= it <= 300 and it % 5 == 0
pub type SunHeight = Int where 30 <= it <= 90

// Rings spread from a point, and a swell's straight crests roll along its heading.
pub table Kind | label: Str {
  rings        | "Rings"
  swell        | "Swell"
}

pub table Shape | label: Str | width: Size | height: Size {
  wide          | "16:9"     | 160         | 90
  laptop        | "16:10"    | 160         | 100
  ultrawide     | "21:9"     | 210         | 90
  phone         | "Phone"    | 90          | 200
}

// Each tile is somewhere between `pale` and `deep`. A `lane` is a dark stripe down the middle.
pub table Glaze | label: Str | pale: Int | deep: Int | grout: Int | lane: Int? {
  aqua          | "Aqua"     | 0x54e4f4  | 0x30c8ec  | 0x84f4f8   | none
  lido          | "Lido"     | 0x9cf0ff  | 0x88e4fc  | 0x50acd0   | 0x3060a8
  cobalt        | "Cobalt"   | 0x3488e4  | 0x1c58c4  | 0x4488d0   | none
  jade          | "Jade"     | 0x44c8a4  | 0x1c9c88  | 0x28706a   | none
  sand          | "Sand"     | 0xffd898  | 0xf8c884  | 0xc09460   | none
  rose          | "Rose"     | 0xff8c98  | 0xfc7088  | 0xffa8a8   | none
  lilac         | "Lilac"    | 0xb89cf0  | 0x9478dc  | 0xc8b4f4   | none
  slate         | "Slate"    | 0x305078  | 0x203858  | 0x101c30   | none
}

pub table TileSize | label: Str | millimeters: Int {
  mosaic           | "Mosaic"   | 25
  small            | "Small"    | 50
  large            | "Large"    | 100
}

pub data Ripple {
  x: Place,
  y: Place,
  kind: Kind = :rings,
  wavelength: Wavelength = 24,
  strength: Strength = 50,
  tempo: Tempo = 20,
  reach: Reach = 100,
  heading: Direction = 120,
  is_on: Bool = true,
}

pub type Ripples = List<Ripple> where it.size <= most_ripples

pub data Scene {
  ripples: Ripples = [],
  depth: Depth = 120,
  sun_height: SunHeight = 70,
  sun_direction: Direction = 315,
  seconds: LoopSeconds = 12,
  pace: PacePercent = 100,
  shape: Shape = :wide,
  glaze: Glaze = :aqua,
  tile_size: TileSize = :small,
  patches: Patches = [],
}

pub Scene is Json

pub fn Scene.is_calm(self) -> Bool { @ripples.all(ripple => not ripple.is_on) }
