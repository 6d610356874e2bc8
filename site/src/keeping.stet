// A doodle as it's kept in the browser between visits. Its route isn't kept, and is wound afresh.
import codec
import json { Json }
import ./doodle { Doodle }
import ./drawing { Drawing }
import ./scatter { Detail }
import ./shading { Shading }
import ./sheet { Spot }

// `cells` has a byte for each cell of the shading, in base 64.
pub type Kept { cells: Text, mouth: Spot, exit: Spot, detail: Detail }
pub Kept is Json

pub fn Kept.of(sketch: Doodle) -> Kept {
  claim result.doodle() == sketch

  Kept {
    cells: codec.base64(sketch.picture.cells),
    mouth: sketch.mouth,
    exit: sketch.exit,
    detail: sketch.detail,
  }
}

// This is none if the cells have been damaged.
pub fn Kept.doodle(self) -> Doodle? {
  picture = try Shading.of(try codec.from_base64(@cells))
  Doodle { picture, mouth: @mouth, exit: @exit, detail: @detail }
}

// The browser holds it as JSON. What's read back has the same shading, ends and thickness.
pub proof fn reads_back(sketch: Doodle) {
  claim json.try_decode<Kept?>(json.encode<Kept?>(Kept.of(sketch))) is some(some(kept))
    and kept.doodle() == sketch
}

pub proof fn comes_back_with_same_line(shown: Drawing) {
  claim Kept.of(shown.doodle).doodle() is some(sketch)
    and Drawing(sketch).tube.line == shown.tube.line
}
