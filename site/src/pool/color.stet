// Colors as amounts of light, which can be added and multiplied.

pub data Color { red: F64, green: F64, blue: F64 }
pub Color is vector

const gamma = 2.2

// Reads a color that's written for a screen, such as 0x40c0e0.
pub fn Color.from_hex(hex: Int) -> Color {
  Color { red: linear(hex >> 16), green: linear(hex >> 8), blue: linear(hex) }
}

fn linear(byte: Int) -> F64 { (F64(byte & 255) / 255.0).pow(gamma) }

pub fn Color.mixed(self, other: Color, share: F64) -> Color { self + (other - self) * share }

pub inline fn Color.filtered_by(self, other: Color) -> Color {
  Color { red: @red * other.red, green: @green * other.green, blue: @blue * other.blue }
}

// The table goes by the light's square root, which keeps dark colors free of bands.
const film_steps = 512
const film_size = 3 * film_steps

const film: List<u8> =
  List.filled_by(film_size, step => develop((F64(step) / F64(film_steps)).powi(2)))

// Bright light eases toward white, as it does on film, so that a line keeps some of its shape.
fn develop(light: F64) -> u8 {
  u8(((1.0 - (-light).exp()).pow(1.0 / gamma) * 255.0).round().to_int_clamped(0, 255))
}

// The byte that shows this much light on a screen.
pub inline fn expose(light: F64) -> u8 {
  film[(light.sqrt() * F64(film_steps)).to_int_clamped(0, film_size - 1)]
}

expect expose(0.0) == 0 and expose(1.0) == 207 and expose(1000.0) == 255
expect Color.from_hex(0xff0000) == Color { red: 1.0, green: 0.0, blue: 0.0 }
expect Color.from_hex(0x0000ff) == Color { red: 0.0, green: 0.0, blue: 1.0 }
