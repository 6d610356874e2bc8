// The sandwich that's on the page, and the tasks that move it.
import ./studio
import ./track { Track }
import ./trip { Pace, Trip, longest_frame }
import ./vector { Vector }

// The style sheet's animation of the bite takes this long too.
const bite_time = 900ms

pub live track = Track(studio.current.tube.line)

var progress = Trip(@track)
pub var pace = Pace.trot

pub live stage = @progress.stage
pub live is_inside = @progress.is_inside()
pub live distance = @progress.distance
pub live place = Vector.of(@progress.place())

pub fn swallow_or_pause() { @progress.swallow_or_pause() }

pub fn take_away() { @progress = Trip(@track) }

pub fn set_pace(chosen: Pace) { @pace = chosen }

task bite {
  run while @stage == :in_mouth

  await sleep(bite_time)
  @progress.finish_bite()
}

task travel {
  run while @stage == :going_down

  var last_frame = await Window.next_frame()
  loop {
    now = await Window.next_frame()
    @progress.travel(@pace, ((now - last_frame) * 1000.0).to_int_clamped(0, longest_frame))
    last_frame = now
  }
}

task follow_edits {
  restart on @track

  @progress.follow_edit(@track)
}
