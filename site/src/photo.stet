// Turns a photo's pixels into shading.
import ./brush { Darkness, black }
import ./shading { Shading, cell_size, columns, rows }
import ./sheet { Spot }

// How dark a pixel is, in steps so small that nothing has to be rounded. White is 0.
const black_tone = 1000 * 255 * 255
type Tone = Int where 0 <= it <= black_tone

// A photo whose tones span less than this is taken as it is, since stretching it would show noise.
const least_span = black_tone * 15 / 100

// The cells that a photo fills, in the middle of the sheet. The rest are its margins.
pub data Frame { across: Int, down: Int } where 0 < across <= columns and 0 < down <= rows

// A cell that was part photo and part margin would have a tone that isn't the photo's, so the
// margins are rounded up to whole cells. Even the thinnest photo gets one row or column.
pub fn Frame.fitting(width: Int, height: Int) -> Frame {
  require width > 0 and height > 0

  Frame {
    across: (rows * width / height / 2 * 2).clamp(1, columns),
    down: (columns * height / width / 2 * 2).clamp(1, rows),
  }
}

// Which of the photo's pixels is at a spot, counting row by row. It's none in the margins.
fn Frame.pixel_at(self, spot: Spot) -> Int? {
  column = spot.x / cell_size - (columns - @across) / 2
  row = spot.y / cell_size - (rows - @down) / 2
  if 0 <= column < @across and 0 <= row < @down { row * @across + column } else { none }
}

// There are four bytes for each cell of the frame: red, green, blue and opacity.
pub fn shading_of(bytes: [u8], frame: Frame) -> Shading {
  require bytes.size == 4 * frame.across * frame.down

  pixels =
    stretched(bytes.chunks(4).list().map(pixel => tone_of(pixel[0], pixel[1], pixel[2], pixel[3])))
  Shading.painted_by(spot => if frame.pixel_at(spot) is some(at) { pixels[at] } else { 0 })
}

fn tone_of(red: u8, green: u8, blue: u8, opacity: u8) -> Tone {
  // A pixel that's partly clear has the tone that it would have on white.
  claim result
    == black_tone
      - 299 * on_white(red, opacity)
      - 587 * on_white(green, opacity)
      - 114 * on_white(blue, opacity)

  brightness = 299 * Int(red) + 587 * Int(green) + 114 * Int(blue)
  (1000 * 255 - brightness) * Int(opacity)
}

// How much of one color's light is seen, out of 255 * 255, with white paper behind it.
spec fn on_white(light: Int, opacity: Int) -> Int { light * opacity + 255 * (255 - opacity) }

// The tube can show only a few tones, so the photo's are stretched to run from blank to black.
fn stretched(tones: [Tone]) -> List<Darkness> {
  claim result.size == tones.size

  // The lightest tone becomes blank and the darkest black, however little they cover, and the rest
  // are spread evenly between. A photo that's nearly all one tone is taken as it is.
  claim if tones.min() is some(lightest) and tones.max() is some(darkest) {
    every i, tone in tones {
      if darkest - lightest >= least_span {
        is_nearest(result[i], tone - lightest, darkest - lightest)
      } else {
        is_nearest(result[i], tone, black_tone)
      }
    }
  }

  // No two tones change places, or come closer together by as much as a step of darkness.
  claim every i, light in tones {
    every j, dark in tones {
      if light <= dark {
        result[i] <= result[j] and (result[j] - result[i] + 1) * black_tone > (dark - light) * black
      }
    }
  }

  (some(lightest), some(darkest)) = (tones.min(), tones.max()) else return []
  (from, span) = if darkest - lightest < least_span {
    (0, black_tone)
  } else {
    (lightest, darkest - lightest)
  }

  tones.map(tone => Darkness((2 * black * (tone - from) + span) / (2 * span)))
}

// Whether a darkness is `part / whole` of black, to within half a step.
spec fn is_nearest(darkness: Int, part: Int, whole: Int) -> Bool {
  2 * (darkness * whole - black * part).abs() <= whole
}
