// What a picture's six colors look like, and what they're called.
import ./grain { Color }

pub data Pigment { name: Text, rgb: u32 }

pub type Palette = ember | lagoon | orchard | dusk

pub table pigment(palette: Palette, color: Color) -> Pigment {
  :ember   | :pale  => Pigment { name: "Chalk", rgb: 0xf8eed8 }
  :ember   | :warm  => Pigment { name: "Saffron", rgb: 0xf7b12c }
  :ember   | :bold  => Pigment { name: "Vermilion", rgb: 0xe0452b }
  :ember   | :cool  => Pigment { name: "Cobalt", rgb: 0x3380d6 }
  :ember   | :deep  => Pigment { name: "Indigo", rgb: 0x2c3480 }
  :ember   | :fresh => Pigment { name: "Malachite", rgb: 0x25a27b }
  :lagoon  | :pale  => Pigment { name: "Shell", rgb: 0xf6f1e3 }
  :lagoon  | :warm  => Pigment { name: "Amber", rgb: 0xf0b650 }
  :lagoon  | :bold  => Pigment { name: "Coral", rgb: 0xf06a55 }
  :lagoon  | :cool  => Pigment { name: "Azure", rgb: 0x2a86c4 }
  :lagoon  | :deep  => Pigment { name: "Petrol", rgb: 0x124e68 }
  :lagoon  | :fresh => Pigment { name: "Turquoise", rgb: 0x3cc9b8 }
  :orchard | :pale  => Pigment { name: "Ivory", rgb: 0xfaf0d6 }
  :orchard | :warm  => Pigment { name: "Ochre", rgb: 0xeba534 }
  :orchard | :bold  => Pigment { name: "Madder", rgb: 0xd84a3c }
  :orchard | :cool  => Pigment { name: "Verdigris", rgb: 0x23877e }
  :orchard | :deep  => Pigment { name: "Plum", rgb: 0x6c2346 }
  :orchard | :fresh => Pigment { name: "Pear", rgb: 0x9fbe4e }
  :dusk    | :pale  => Pigment { name: "Pearl", rgb: 0xf9ecea }
  :dusk    | :warm  => Pigment { name: "Apricot", rgb: 0xf9aa5e }
  :dusk    | :bold  => Pigment { name: "Rose", rgb: 0xde4678 }
  :dusk    | :cool  => Pigment { name: "Iris", rgb: 0x7a68dc }
  :dusk    | :deep  => Pigment { name: "Damson", rgb: 0x402a78 }
  :dusk    | :fresh => Pigment { name: "Jade", rgb: 0x42b8b0 }
}

// Its red, green and blue, each from 0 to 255.
pub fn Pigment.channels(self) -> (u32, u32, u32) { (@rgb >> 16, (@rgb >> 8) & 255, @rgb & 255) }

// The pigment as a canvas's pixel, with red in the low byte, under a light where 1 is ordinary.
pub fn Pigment.lit(self, light: F64) -> u32 {
  red = channel(@rgb >> 16, light)
  green = channel(@rgb >> 8, light)
  blue = channel(@rgb, light)
  0xff000000 | (blue << 16) | (green << 8) | red
}

fn channel(bits: u32, light: F64) -> u32 {
  u32((F64(bits & 255) * light).round().to_int_clamped(0, 255))
}

expect Pigment { name: "Rust", rgb: 0xc86410 }.channels() == (200, 100, 16)
expect Pigment { name: "Rust", rgb: 0xc86410 }.lit(1.0) == 0xff1064c8
expect Pigment { name: "Rust", rgb: 0xc86410 }.lit(2.0) == 0xff20c8ff
