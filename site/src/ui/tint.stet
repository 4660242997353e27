import colors { Color }

// A color that the shaders use, such as 0xffb454, in the form that a style needs.
pub fn tint(hex: u32) -> Color {
  colors.rgb(u8.wrap(hex >> 16), u8.wrap(hex >> 8), u8.wrap(hex))
}

expect "{tint(0xffb454)}" == "#ffb454"
