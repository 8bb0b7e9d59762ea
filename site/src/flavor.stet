import shading { Rgb, srgb }

const egg_white = srgb(0xfff6e0)

// The colors are of the base before the whites go in, and of a golden crust.
pub table Flavor | label: Str  | base: u32 | crust: u32 {
  cheese         | "Gruyère"   | 0xf5b429  | 0xc8761a
  chocolate      | "Chocolate" | 0x5e2004  | 0x62280c
  raspberry      | "Raspberry" | 0xdd3562  | 0xb0502c
  pistachio      | "Pistachio" | 0x8fb53c  | 0xa3711e
  orange         | "Orange"    | 0xf6851f  | 0xb85212
}

// The base with this much egg white in it. Mixing the roots keeps a dark base dark.
pub fn paler(base: Rgb, whites: F32) -> Rgb {
  root = base.map(x => x.sqrt().sqrt()).mix(egg_white.map(x => x.sqrt().sqrt()), whites)
  root * root * root * root
}
