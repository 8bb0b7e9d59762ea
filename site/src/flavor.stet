import shading { Rgb, srgb }

const egg_white = srgb(0xfff6e0)

// The colors are of the base before the whites go in, and of each crust.
pub table Flavor | label: Str  | base: u32 | blond: u32 | golden: u32 | dark: u32 {
  cheese         | "Gruyère"   | 0xf5b429  | 0xf0bc58   | 0xc8761a    | 0x8a3e12
  chocolate      | "Chocolate" | 0x5e2004  | 0xa86e42   | 0x703210    | 0x481a0a
  raspberry      | "Raspberry" | 0xdd3562  | 0xf0a078   | 0xb0502c    | 0x7c2c18
  pistachio      | "Pistachio" | 0x8fb53c  | 0xdcc468   | 0xa3711e    | 0x744012
  orange         | "Orange"    | 0xf6851f  | 0xf4b058   | 0xb85212    | 0x80300e
}

// The base with this much egg white in it. Mixing the roots keeps a dark base dark.
pub fn paler(base: Rgb, whites: F32) -> Rgb {
  root = base.map(x => x.sqrt().sqrt()).mix(egg_white.map(x => x.sqrt().sqrt()), whites)
  root * root * root * root
}
