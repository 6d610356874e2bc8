// How a drawing's points follow from its shading.
part of drawing

proof fn stops_are_sites_or_ends(route: Route, sketch: Doodle, places: Sites) {
  require is_route_for(route, sketch, places)
  claim every stop in route.stops { tag_of(stop) < tags.first_post }
  claim every stop in route.stops {
    is_clear_of_edge(stop) or stop == sketch.point_of(:mouth) or stop == sketch.point_of(:exit)
  }

  claim every point in between_ends(route.stops) { sketch.picture.at(spot_of(point)) > 0 }

  prove is_permutation(between_ends(route.stops), points_of(sketch, places))
}

proof fn darker_keeps_points(first: Drawing, second: Drawing) {
  claim if first.doodle.thickness == second.doodle.thickness and first.places == second.places {
    keeps_points(first, second)
  }

  (light, dark, thickness) = (first.doodle.picture, second.doodle.picture, first.doodle.thickness)
  if thickness == second.doodle.thickness and first.places == second.places {
    prove every point in first.points() {
      if dark.at(spot_of(point)) >= light.at(spot_of(point)) {
        second.points().has(point) or is_beside_an_end(point, second.doodle)
      }
    } by {
      darker_has_more(light, dark, thickness, first.places.value, point)
    }
  }
}

// A doodle that's undone to, or kept and read back, has the points that it had. Every drawing has
// the same sites, since it starts with `Sites()` and nothing changes them.
pub proof fn same_doodle_has_same_points(first: Drawing, second: Drawing) {
  require first.doodle == second.doodle and first.places == second.places
  claim is_permutation(first.points(), second.points())
}

// This is how the tube shows the shading, whatever the picture is. Wherever the paper is some gray,
// the tube goes through each of the sites that a whole sheet of that gray would have there,
// unless it's beside an end.
pub proof fn shows_the_shading(shown: Drawing, rank: Size) {
  require rank < sites.count

  spec site = shown.places.ranked[rank]

  require rank < points_for(shown.doodle.picture.at(site), shown.doodle.thickness)

  spec point = pin(site, sheet.Tag(rank + tags.first_site))

  require not is_beside_an_end(point, shown.doodle)

  claim any passed in shown.tube.line { spot_of(passed) == site }

  prove points_of(shown.doodle, shown.places.value).has(point)
  prove shown.route.stops.has(point)
}
