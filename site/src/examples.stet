// Pictures to start from. Each is painted in layers of soft shapes, with tones from 0 to 1.
import ./shading { Shading }
import ./sheet { Spot }
import ./vector { Vector }

pub table Example | label: Str {
  cat             | "Cat"
  whale           | "Whale"
  planet          | "Planet"
}

pub fn Example.picture(self) -> Shading {
  Shading.painted_by(spot => {
    place = Vector { x: F64(spot.x), y: F64(spot.y) }
    tone = match self {
      :cat => paint(cat_layers, Vector { x: (place.x - 480.0).abs(), y: place.y })
      :whale => paint(whale_layers, place)
      :planet => planet_tone(place)
    }

    u8((tone * 255.0).to_int_clamped(0, 255))
  })
}

// A limb is a stroke with round ends, whose thickness may change along it.
type Shape =
  | oval(x: F64, y: F64, across: F64, down: F64)
  | limb(x: F64, y: F64, radius: F64, to_x: F64, to_y: F64, to_radius: F64)

data Layer { shape: Shape, tone: F64, blur: F64 = 6.0 }

// The cat is the same on both sides, so these are measured from the middle of its face.
const cat_layers: List<Layer> = [
  Layer { shape: :limb(170.0, 250.0, 105.0, 250.0, 50.0, 16.0), tone: 1.0 },
  Layer { shape: :limb(180.0, 225.0, 52.0, 232.0, 110.0, 8.0), tone: 0.25, blur: 16.0 },
  Layer { shape: :oval(0.0, 420.0, 305.0, 255.0), tone: 1.0 },
  Layer { shape: :oval(0.0, 450.0, 245.0, 205.0), tone: 0.6, blur: 70.0 },
  Layer { shape: :limb(0.0, 190.0, 24.0, 0.0, 330.0, 8.0), tone: 1.0 },
  Layer { shape: :limb(78.0, 200.0, 20.0, 54.0, 290.0, 7.0), tone: 1.0 },
  Layer { shape: :oval(128.0, 388.0, 104.0, 82.0), tone: 1.0 },
  Layer { shape: :oval(128.0, 388.0, 80.0, 60.0), tone: 0.0 },
  Layer { shape: :oval(124.0, 388.0, 27.0, 66.0), tone: 1.0 },
  Layer { shape: :oval(0.0, 610.0, 62.0, 44.0), tone: 0.15, blur: 20.0 },
  Layer { shape: :oval(56.0, 548.0, 86.0, 58.0), tone: 0.0, blur: 20.0 },
  Layer { shape: :limb(34.0, 492.0, 24.0, 0.0, 530.0, 16.0), tone: 1.0 },
  Layer { shape: :limb(0.0, 490.0, 20.0, 0.0, 566.0, 8.0), tone: 1.0 },
  Layer { shape: :limb(0.0, 566.0, 9.0, 44.0, 592.0, 9.0), tone: 1.0 },
  Layer { shape: :limb(44.0, 592.0, 9.0, 92.0, 580.0, 8.0), tone: 1.0 },
  Layer { shape: :limb(190.0, 515.0, 11.0, 440.0, 455.0, 7.0), tone: 1.0 },
  Layer { shape: :limb(190.0, 550.0, 11.0, 430.0, 560.0, 7.0), tone: 1.0 },
]

const whale_layers: List<Layer> = [
  Layer { shape: :limb(480.0, 490.0, 140.0, 720.0, 450.0, 62.0), tone: 1.0 },
  Layer { shape: :limb(720.0, 450.0, 62.0, 800.0, 290.0, 28.0), tone: 1.0 },
  Layer { shape: :limb(770.0, 255.0, 46.0, 680.0, 185.0, 10.0), tone: 1.0 },
  Layer { shape: :limb(836.0, 260.0, 46.0, 930.0, 200.0, 10.0), tone: 1.0 },
  Layer { shape: :oval(350.0, 455.0, 295.0, 200.0), tone: 1.0 },
  Layer { shape: :limb(210.0, 565.0, 26.0, 370.0, 590.0, 42.0), tone: 0.45, blur: 14.0 },
  Layer { shape: :limb(360.0, 325.0, 26.0, 500.0, 365.0, 14.0), tone: 0.55, blur: 40.0 },
  Layer { shape: :limb(50.0, 485.0, 12.0, 180.0, 520.0, 12.0), tone: 0.0 },
  Layer { shape: :limb(180.0, 520.0, 12.0, 300.0, 492.0, 11.0), tone: 0.0 },
  Layer { shape: :oval(240.0, 405.0, 46.0, 46.0), tone: 0.0 },
  Layer { shape: :oval(226.0, 412.0, 26.0, 26.0), tone: 1.0 },
  Layer { shape: :limb(470.0, 590.0, 50.0, 570.0, 690.0, 14.0), tone: 1.0 },
  Layer { shape: :limb(320.0, 255.0, 10.0, 320.0, 140.0, 20.0), tone: 0.9 },
  Layer { shape: :limb(315.0, 140.0, 12.0, 265.0, 80.0, 22.0), tone: 0.9 },
  Layer { shape: :limb(265.0, 80.0, 22.0, 195.0, 125.0, 32.0), tone: 0.9 },
  Layer { shape: :limb(325.0, 140.0, 12.0, 375.0, 70.0, 22.0), tone: 0.9 },
  Layer { shape: :limb(375.0, 70.0, 22.0, 450.0, 112.0, 34.0), tone: 0.9 },
]

fn paint(layers: [Layer], place: Vector) -> F64 {
  var tone = 0.0
  for layer in layers {
    cover = (0.5 - distance_outside(layer.shape, place) / layer.blur).clamp(0.0, 1.0)
    tone += (layer.tone - tone) * cover
  }

  tone
}

// This is negative inside the shape. It's only rough, away from the edge.
fn distance_outside(shape: Shape, place: Vector) -> F64 {
  match shape {
    :oval(x, y, across, down) => {
      stretched = Vector { x: (place.x - x) / across, y: (place.y - y) / down }
      (stretched.length() - 1.0) * min(across, down)
    }
    :limb(x, y, radius, to_x, to_y, to_radius) => {
      (offset, span) = (place - Vector { x, y }, Vector { x: to_x - x, y: to_y - y })
      share = (offset.dot(span) / span.dot(span)).clamp(0.0, 1.0)
      (offset - span * share).length() - (radius + (to_radius - radius) * share)
    }
  }
}

// A ball that's lit from the top left, inside a tilted ring.
fn planet_tone(place: Vector) -> F64 {
  offset = (place - Vector { x: 480.0, y: 360.0 }) / 255.0
  along = offset.dot(Vector { x: 0.94, y: -0.34 })
  in_front = offset.dot(Vector { x: 0.34, y: 0.94 })
  orbit = along.hypot(in_front * 3.4)
  is_on_ball = offset.length() < 1.0
  if 1.2 < orbit < 1.95 and (in_front > 0.0 or not is_on_ball) {
    return if 1.36 < orbit < 1.8 { 1.0 } else { 0.0 }
  }

  if not is_on_ball { return 0.0 }
  0.2 + (offset - Vector { x: -0.35, y: -0.45 }).length() * 0.72
}
