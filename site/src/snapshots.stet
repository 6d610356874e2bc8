// How a drawing is noted and made again, with the very same line. Undo and keeping rely on this.
part of drawing

// A drawing as it once was, with just enough to make it again.
pub type Snapshot { pub readonly doodle: Doodle, order: List<Rank> }

pub fn Drawing.snapshot(self) -> Snapshot {
  claim result.doodle == @doodle and result.order == @order()

  Snapshot { doodle: @doodle, order: @order() }
}

pub fn Drawing.restore(edit self, earlier: Snapshot) {
  claim @doodle == earlier.doodle and @places == old @places
  claim every then: Drawing {
    if then.doodle == earlier.doodle and then.order() == earlier.order { @tube == then.tube }
  }

  self = in_order(earlier.doodle, @places, earlier.order)
}

pub fn Drawing.order(self) -> List<Rank> {
  claim @route.stops == stops_for(@doodle, @places.value, result)

  order = @points().map(rank_of)
  prove every point in @points() { point == site_point(@places.value, rank_of(point)) }
  prove every i in 0..order.size { @route.stops[i + 1] == site_point(@places.value, order[i]) }
  order
}

fn in_order(take sketch: Doodle, places: Frozen<Sites>, order: [Rank]) -> Drawing {
  proved require places.value == Sites()
  claim result.doodle == sketch and result.places == places
  claim every earlier: Drawing {
    if earlier.doodle == sketch and earlier.order() == order { result.tube == earlier.tube }
  }

  route = wind_again(sketch, places.value, order)
  along(route, sketch, places)
}
