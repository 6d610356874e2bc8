// The sandwich, and how far down it has got.
import ./studio
import ./track { Track }
import ./vector { Vector }

// The style sheet's animation of the bite takes this long too.
const bite_time = 900ms

pub type Stage = uneaten | in_mouth | going_down | resting | out

// Speeds are in pixels a second.
pub table Pace | label: Str | speed: F64 {
  amble        | "Amble"    | 100.0
  trot         | "Trot"     | 500.0
  bolt         | "Bolt"     | 3000.0
}

pub var stage = Stage.uneaten
pub var pace = Pace.trot
pub var distance = 0.0
pub var place = Vector { x: 0.0, y: 0.0 }

pub live way = Track(studio.current.tube.line)
pub live is_inside = @stage is :going_down | :resting

// This is what the one button does, which depends on where the sandwich is.
pub fn swallow_or_pause() {
  match @stage {
    :uneaten | :out => {
      go_to(0.0)
      @stage = :in_mouth
    }
    :in_mouth => return
    :going_down => @stage = :resting
    :resting => @stage = :going_down
  }
}

pub fn take_away() {
  @stage = :uneaten
  go_to(0.0)
}

pub fn set_pace(chosen: Pace) { @pace = chosen }

fn go_to(along: F64) {
  @distance = min(along, @way.length())
  @place = @way.place_at(@distance)
}

task bite {
  run while @stage == :in_mouth

  await sleep(bite_time)
  go_to(0.0)
  @stage = :going_down
}

task travel {
  run while @stage == :going_down

  var last_frame = await Window.next_frame()
  while @distance < @way.length() {
    now = await Window.next_frame()

    // A hidden tab gets no frames, so a long gap counts as a short one.
    go_to(@distance + @pace.speed * min(now - last_frame, 100.0) / 1000.0)
    last_frame = now
  }

  @stage = :out
}

// If the tube is rewound with the sandwich in it, the sandwich stays where it is on the sheet, as
// nearly as it can. One that has come out is cleared away, since its journey was another tube's.
task follow_edits {
  restart on @way

  if @is_inside { go_to(@way.distance_near(@place)) }
  if @stage == :out { take_away() }
}
