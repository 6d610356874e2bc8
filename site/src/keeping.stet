// A drawing as it's kept in the browser between visits.
import codec
import json { Json }
import ./doodle { Doodle }
import ./drawing { Drawing }
import ./scatter { Rank }
import ./shading { Shading }
import ./sheet { Spot }
import ./thickness { Thickness }

// `cells` has a byte for each cell of the shading, in base 64. `order` is the line, as the ranks of
// the sites that it visits. Earlier versions of the page didn't keep that, and their name for the
// thickness has to stay in the JSON.
pub type Kept { cells: Text, mouth: Spot, exit: Spot, thickness: Thickness, order: List<Rank> = [] }
pub Kept is Json { thickness as "detail" }

// This reads the same JSON, and skips whatever is in the line's place.
type KeptDoodle { cells: Text, mouth: Spot, exit: Spot, thickness: Thickness }
KeptDoodle is Json { thickness as "detail" }

pub fn Kept.of(shown: Drawing) -> Kept {
  claim result.doodle() == shown.doodle and result.order == shown.order()

  Kept {
    cells: codec.base64(shown.doodle.picture.cells),
    mouth: shown.doodle.mouth,
    exit: shown.doodle.exit,
    thickness: shown.doodle.thickness,
    order: shown.order(),
  }
}

// A line that can't be read doesn't take its doodle with it.
pub fn Kept.read(text: Str) -> Kept?? {
  if json.try_decode<Kept?>(text) is some(kept) { return some(kept) }
  KeptDoodle { cells, mouth, exit, thickness } = try json.try_decode<KeptDoodle>(text)
  some(some(Kept { cells, mouth, exit, thickness }))
}

// This is none if the cells have been damaged.
pub fn Kept.doodle(self) -> Doodle? {
  picture = try Shading.of(try codec.from_base64(@cells))
  Doodle { picture, mouth: @mouth, exit: @exit, thickness: @thickness }
}

pub fn Kept.drawing(self) -> Drawing? {
  // Whatever the line is, the doodle comes back.
  claim result?.doodle == @doodle()

  Drawing(try @doodle(), order: @order)
}

// The browser holds it as JSON. What's read back has the same shading, ends and thickness, and the
// very same line.
pub proof fn reads_back(shown: Drawing) {
  claim if Kept.of(shown) returns kept {
    Kept.read(json.encode<Kept?>(kept)) == some(some(kept))
      and if kept.drawing() returns found {
        found is some(again) and again.doodle == shown.doodle and again.tube.line == shown.tube.line
      }
  }
}
