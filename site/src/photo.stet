// Turns a photo's pixels into shading.
import ./shading { Shading, cell_count }

// A photo whose tones span less than this is taken as it is, since stretching it would show noise.
const least_span = 0.15

data Pixel { darkness: F64, opacity: F64 }

// There are four bytes for each cell: red, green, blue and opacity. The tube can show only a few
// tones, so the photo's are stretched to run from blank to black.
pub fn shading_of(bytes: [u8]) -> Shading {
  require bytes.size == 4 * cell_count

  pixels = bytes.chunks(4).list().map(pixel_of)
  (lightest, darkest) = tone_range(pixels)
  Shading.painted_by(spot => {
    pixel = pixels[shading.cell_of(spot)]
    tone = ((pixel.darkness - lightest) / (darkest - lightest)).clamp(0.0, 1.0)
    u8((tone * pixel.opacity * 255.0).round().to_int_clamped(0, 255))
  })
}

fn pixel_of(bytes: [u8]) -> Pixel {
  brightness = 0.299 * F64(bytes[0]) + 0.587 * F64(bytes[1]) + 0.114 * F64(bytes[2])
  Pixel { darkness: 1.0 - brightness / 255.0, opacity: F64(bytes[3]) / 255.0 }
}

// Every pixel counts, since a detail may be as small as one.
fn tone_range(pixels: [Pixel]) -> (F64, F64) {
  tones = pixels.filter(pixel => pixel.opacity > 0.5).map(pixel => pixel.darkness)
  (some(lightest), some(darkest)) = (tones.min(), tones.max()) else return (0.0, 1.0)
  if darkest - lightest < least_span { (0.0, 1.0) } else { (lightest, darkest) }
}
