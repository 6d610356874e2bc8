// Scatters points according to the darkness. Each site has a darkness at which its point appears,
// so the points depend only on the shading, and a stroke never disturbs those outside it.
import ./brush { Darkness, black }
import ./geometry { Point }
import ./shading { Shading }
import ./sheet { Spot, is_pinned, pin, spot_of, tag_of }
import ./sites { Sites }
import ./tags
import ./thickness { Thickness }

pub type Rank = Int where 0 <= it < sites.count

// How many points a sheet gets if it's all one gray. A line that joins four times as many points is
// only twice as long, and so twice as dark. That's why the darkness is squared.
pub spec fn points_for(darkness: Darkness, thickness: Thickness) -> Int {
  claim 0 <= result <= thickness.most_points
  claim (result == 0) == (darkness == 0)
  claim if darkness == black { result == thickness.most_points }

  (thickness.most_points * darkness * darkness).ceil_div(black * black)
}

fn has_point(rank: Size, darkness: Darkness, thickness: Thickness) -> Bool {
  claim result == (rank < points_for(darkness, thickness))
  claim if darkness == black { result == (rank < thickness.most_points) }

  rank < thickness.most_points
    and rank * black * black < thickness.most_points * darkness * darkness
}

pub fn site_point(places: Sites, rank: Rank) -> Point {
  pin(places.ranked[rank], sheet.Tag(tags.first_site + rank))
}

pub fn rank_of(point: Point) -> Rank { Rank(tag_of(point) - tags.first_site) }

pub fn scatter(picture: Shading, thickness: Thickness, places: Sites) -> List<Point> {
  claim result.all_distinct(tag_of)
  claim every point in result { is_pinned(point) and tag_of(point) >= tags.first_site }
  claim every point in result { sheet.is_clear_of_edge(point) }

  // Where the paper is blank or has been erased, there are no points.
  claim every point in result { picture.at(spot_of(point)) > 0 }

  // The points are those of the sites that are dark enough, and no others.
  claim every rank in 0..thickness.most_points {
    if has_point(rank, picture.at(places.ranked[rank]), thickness) {
      result.has(site_point(places, rank))
    }
  }

  claim every point in result {
    rank = tag_of(point) - tags.first_site
    point == site_point(places, rank) and has_point(rank, picture.at(spot_of(point)), thickness)
  }

  // An even gray gets just its share.
  claim every gray: Darkness {
    if picture.is_all(gray) { result.size == points_for(gray, thickness) }
  }

  var points = List<Point>()
  for rank in 0..thickness.most_points {
    invariant every gray: Darkness {
      if picture.is_all(gray) { points.size == min(rank, points_for(gray, thickness)) }
    }

    invariant every point in points { tag_of(point) < tags.first_site + rank }

    if has_point(rank, picture.at(places.ranked[rank]), thickness) {
      points.push(site_point(places, rank))
    }
  }

  points
}

// Wherever one picture is at least as dark as another, it has every point that the other has.
pub proof fn darker_has_more(
  light: Shading,
  dark: Shading,
  thickness: Thickness,
  places: Sites,
  point: Point,
) {
  require scatter(light, thickness, places).has(point)
  require dark.at(spot_of(point)) >= light.at(spot_of(point))
  claim scatter(dark, thickness, places).has(point)
}

// Below this, two grays can round to the same handful of points.
const faintest_distinct = 8

pub proof fn darker_gray_has_more(light: Darkness, dark: Darkness, thickness: Thickness) {
  require light < dark
  claim points_for(light, thickness) <= points_for(dark, thickness)
  claim if light >= faintest_distinct { points_for(light, thickness) < points_for(dark, thickness) }
}
