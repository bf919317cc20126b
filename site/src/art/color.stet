import ../crossing { Sky }

pub data Color { red: F64, green: F64, blue: F64, opacity: F64 = 1.0 }

pub fn rgb(hex: Int) -> Color {
  Color { red: F64((hex >> 16) & 255), green: F64((hex >> 8) & 255), blue: F64(hex & 255) }
}

pub const white = rgb(0xffffff)
pub const black = rgb(0x000000)

pub fn Color.mixed_with(self, other: Color, share: F64) -> Color {
  Color {
    red: @red + (other.red - @red) * share,
    green: @green + (other.green - @green) * share,
    blue: @blue + (other.blue - @blue) * share,
    opacity: @opacity,
  }
}

pub fn Color.faded(self, share: F64) -> Color { Color { ..self, opacity: @opacity * share } }

pub fn Color.css(self) -> Text {
  "rgb({@red.round()} {@green.round()} {@blue.round()} / {@opacity.to_fixed(3)})"
}

// The scenery mixes all of its colors from these few, so each time of day hangs together.
pub data Palette { zenith: Color, haze: Color, sun: Color, leaf: Color, shade: Color, wood: Color }

fn palette(zenith: Int, haze: Int, sun: Int, leaf: Int, shade: Int, wood: Int) -> Palette {
  Palette {
    zenith: rgb(zenith),
    haze: rgb(haze),
    sun: rgb(sun),
    leaf: rgb(leaf),
    shade: rgb(shade),
    wood: rgb(wood),
  }
}

pub table palette_of(sky: Sky) -> Palette {
  :dawn  => palette(0x4f93a8, 0xf7d9a4, 0xfff3c9, 0x5d9442, 0x12352f, 0x5e4634)
  :noon  => palette(0x3b8fd0, 0xc4e8df, 0xfffbe0, 0x58a53c, 0x0f3a2c, 0x694e37)
  :mist  => palette(0x6c979b, 0xcfe0d2, 0xf3f7e4, 0x54906a, 0x153734, 0x4f463c)
  :dusk  => palette(0x45417e, 0xf5a071, 0xffe2a3, 0x577a42, 0x1c2133, 0x503433)
  :night => palette(0x08122b, 0x2d527a, 0xd7e8ff, 0x22595c, 0x050f1c, 0x252a3b)
}

expect rgb(0x204060).mixed_with(black, 0.5).faded(0.25).css() == "rgb(16 32 48 / 0.250)"
