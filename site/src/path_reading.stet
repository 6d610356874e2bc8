// How an SVG reader takes a path's `d` attribute. These are only for claims, and share no code with
// path_data.stet, which writes the text.
import ./geometry { Point }

// Whether the text is a move to the line's first point, and then one step to each of the others, as
// in "M5 9l 3 -7 0 1".
pub spec fn steps_along(data: [u8], line: [Point]) -> Bool {
  (start, some(steps)) = data.cut('l') else return false
  line.size >= 2 and moves_to(start, line[0]) and are_steps(steps.parts(' '), line)
}

pub spec fn moves_to(command: [u8], point: Point) -> Bool {
  (x, some(y)) = command.cut(' ') else return false
  x.starts_with("M") and parsed_int(x[1..]) == point.x and parsed_int(y) == point.y
}

// The first word is empty, since each number has a space before it.
pub spec fn are_steps(words: [[u8]], line: [Point]) -> Bool {
  words.size == 2 * line.size - 1 and words[0].is_empty() and every i in 1..line.size {
    parsed_int(words[2 * i - 1]) == line[i].x - line[i - 1].x
      and parsed_int(words[2 * i]) == line[i].y - line[i - 1].y
  }
}

// Whether the text is a move to the line's first point, and then a straight line to each of the
// others, in ten thousands of units, as in "M0.0005 0.0009L1.2000 0.0002".
pub spec fn runs_through(data: [u8], line: [Point]) -> Bool {
  data.starts_with("M") and are_pairs(data[1..].parts('L'), line)
}

pub spec fn are_pairs(pairs: [[u8]], line: [Point]) -> Bool {
  pairs.size == line.size and every i in 0..line.size { is_pair(pairs[i], line[i]) }
}

pub spec fn is_pair(text: [u8], point: Point) -> Bool {
  (x, some(y)) = text.cut(' ') else return false
  is_decimal(x, point.x) and is_decimal(y, point.y)
}

pub spec fn is_decimal(text: [u8], units: Int) -> Bool {
  (before, some(after)) = text.cut('.') else return false
  before.parse_digits(10) is some(whole)
    and after.parse_digits(10) is some(fraction)
    and after.size == 4
    and whole * 10_000 + fraction == units
}
