// One pixel, and the arithmetic of masking and layering. It's all in whole numbers, so a pixel
// comes out the same whichever region it's computed in.

pub type Channel = red | green | blue | alpha

// Colors are premultiplied by alpha, so a blur can't drag color out of clear pixels.
pub data Pixel { red: u8, green: u8, blue: u8, alpha: u8 }
  where red <= alpha and green <= alpha and blue <= alpha

pub const clear = Pixel { red: 0, green: 0, blue: 0, alpha: 0 }

// Makes a pixel from colors that aren't premultiplied yet, as in a file.
pub fn Pixel.from_straight(red: u8, green: u8, blue: u8, alpha: u8) -> Pixel {
  Pixel { red: scale(red, alpha), green: scale(green, alpha), blue: scale(blue, alpha), alpha }
}

pub fn Pixel.level(self, channel: Channel) -> u8 {
  match channel {
    :red => @red
    :green => @green
    :blue => @blue
    :alpha => @alpha
  }
}

// `level` times `share`/255, to the nearest whole number.
pub spec fn scaled(level: Int, share: Int) -> Int { (level * share + 127) / 255 }

fn scale(level: u8, share: u8) -> u8 {
  claim result == scaled(level, share)

  u8((Int(level) * Int(share) + 127) / 255)
}

// A white matte keeps the pixel, and a black or clear one removes it.
pub fn Pixel.masked(self, matte: Pixel) -> Pixel {
  claim every channel: Channel {
    result.level(channel) == scaled(@level(channel), (matte.red + matte.green + matte.blue) / 3)
  }

  share = u8((Int(matte.red) + Int(matte.green) + Int(matte.blue)) / 3)
  Pixel {
    red: scale(@red, share),
    green: scale(@green, share),
    blue: scale(@blue, share),
    alpha: scale(@alpha, share),
  }
}

pub fn Pixel.over(self, below: Pixel) -> Pixel {
  claim every channel: Channel {
    result.level(channel) == @level(channel) + scaled(below.level(channel), 255 - @alpha)
  }

  share = 255 - @alpha
  Pixel {
    red: @red + scale(below.red, share),
    green: @green + scale(below.green, share),
    blue: @blue + scale(below.blue, share),
    alpha: @alpha + scale(below.alpha, share),
  }
}

test "an opaque layer hides what's below, and a clear one shows it" (top: Pixel, below: Pixel) {
  opaque = Pixel { ..top, alpha: 255 }
  expect opaque.over(below) == opaque
  expect clear.over(below) == below and top.over(clear) == top
}

test "a white matte keeps a pixel, and a black one removes it" (pixel: Pixel) {
  expect pixel.masked(Pixel.from_straight(255, 255, 255, 255)) == pixel
  expect pixel.masked(Pixel.from_straight(0, 0, 0, 255)) == clear
}

expect Pixel.from_straight(255, 0, 0, 128).over(Pixel.from_straight(0, 0, 200, 255))
  == Pixel { red: 128, green: 0, blue: 100, alpha: 255 }
