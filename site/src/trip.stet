// A sandwich's trip down the tube.
import ./geometry { Point }
import ./sheet { units_per_pixel }
import ./track { Track }

pub type Stage = uneaten | in_mouth | going_down | resting | out

// Speeds are in pixels a second.
pub table Pace | label: Str | speed: Size {
  amble        | "Amble"    | 100
  trot         | "Trot"     | 500
  bolt         | "Bolt"     | 3000
}

const microseconds_per_second = 1_000_000

// A hidden tab gets no frames, so a long gap counts as a short one.
pub const longest_frame = 100_000

pub type Microseconds = Int where 0 <= it <= longest_frame

// `track` is the tube that the sandwich is in, or is waiting for.
pub type Trip {
  pub readonly track: Track,
  pub readonly stage: Stage = :uneaten,
  pub readonly distance: Size = 0,
}
  // Every sandwich starts at the mouth, and comes out only at the far end of the tube.
  claim if @stage is :uneaten | :in_mouth { @distance == 0 }
  claim @distance <= @track.length() and if @stage == :out { @distance == @track.length() }
  claim every method {
    if @is_inside() and not (old self).is_inside() { @distance == 0 }
  }
  // Whatever happens to the tube, the sandwich has traveled all of it that's behind it.
  claim every method except [travel] {
    @distance <= old @distance and @track.is_same_before(old @track, @distance)
  }
  // Only an edit sends it back, and it only comes out by traveling.
  claim every method except [travel, follow_edit] {
    @track == old @track
      and if @is_inside() and (old self).is_inside() { @distance == old @distance }
  }
  claim every method except [travel] {
    if @stage == :out { old @stage == :out }
  }

pub fn Trip.new(take track: Track) -> Trip { Trip { track } }

pub fn Trip.is_inside(self) -> Bool { @stage is :going_down | :resting }

pub fn Trip.place(self) -> Point { @track.place_at(@distance) }

// This is what the one button does, which depends on where the sandwich is.
pub fn Trip.swallow_or_pause(edit self) {
  claim if old @stage is :uneaten | :out { @stage == :in_mouth }
  claim if (old self).is_inside() { @is_inside() and @stage != old @stage }

  match @stage {
    :uneaten | :out => (@stage, @distance) = (:in_mouth, 0)
    :in_mouth => return
    :going_down => @stage = :resting
    :resting => @stage = :going_down
  }
}

pub fn Trip.finish_bite(edit self) {
  claim if old @stage == :in_mouth { @stage == :going_down and @place() == @track.line[0] }

  if @stage == :in_mouth { @stage = :going_down }
}

pub fn Trip.travel(edit self, pace: Pace, time: Microseconds) {
  spec was_going = old @stage == :going_down
  spec stride = pace.speed * units_per_pixel * time / microseconds_per_second
  claim @track == old @track and if not was_going { self == old self }

  // It moves along the tube at its pace, and comes out just when it has gone the whole length.
  claim if was_going {
    @distance == min(old @distance + stride, @track.length())
      and @stage == if @distance == @track.length() { :out } else { :going_down }
  }

  // It's never stuck, and never comes out anywhere but at the exit.
  claim if was_going and time > 0 { @distance > old @distance or @stage == :out }
  claim if was_going and @stage == :out and @track.length() > 0 {
    @place() == @track.line[@track.line.size - 1]
  }

  if @stage != :going_down { return }
  step = pace.speed * units_per_pixel * time / microseconds_per_second
  @distance = min(@distance + step, @track.length())
  if @distance == @track.length() { @stage = :out }
}

// If the tube changes behind the sandwich, that goes back to where the change begins. One that has
// come out is cleared away, since its journey was another tube's.
pub fn Trip.follow_edit(edit self, take track: Track) {
  claim @track == old track
  claim if (old self).is_inside() {
    @stage == old @stage and @distance == min(old @distance, @track.length_shared_with(old @track))
  }

  if @stage == :out {
    self = Trip { track }
  } else {
    @distance = min(@distance, track.length_shared_with(@track))
    @track = track
  }
}
