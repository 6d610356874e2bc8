// The bar under the sheet, which sends the sandwich down and says how far it has got.
import icons { Icon }
import ../paper_choice
import ../sandwich
import ../sheet
import ../studio
import ../trip { Pace, Stage }
import ./meal { Sandwich }

fn in_meters(units: Int) -> Text {
  "{(paper_choice.choice.finished_length(sheet.in_pixels(units)) / 1000.0).to_fixed(2)} m"
}

table button_label(stage: Stage) -> Str {
  :uneaten    => "Swallow a sandwich"
  :in_mouth   => "Gulp…"
  :going_down => "Pause"
  :resting    => "Carry on"
  :out        => "Swallow another"
}

pub view Journey() {
  live length = in_meters(sandwich.track.length())

  <section class="journey" aria-label="The sandwich">
    <button class="primary swallow" on.click={sandwich.swallow_or_pause()}>
      <svg viewBox="-24 -18 48 36" aria-hidden="true"><Sandwich/></svg>
      {button_label(sandwich.stage)}
    </button>
    <div class="gauge">
      <p>
        <strong id="length">
          match sandwich.stage {
            :uneaten | :in_mouth => "{@length} of tube"
            :going_down | :resting => "{in_meters(sandwich.distance)} of {@length}"
            :out => "Out, after {@length}!"
          }
        </strong>
        <span id="point-count" class="muted">
          {studio.current.point_count().with_noun("point")}
        </span>
      </p>
      <progress
        aria-label="How far down"
        max={sandwich.track.length()}
        value={sandwich.distance}
      ></progress>
    </div>
    <button
      class="ghost icon take-away"
      aria-label="Take the sandwich away"
      data-tip="Take the sandwich away"
      disabled={not sandwich.is_inside}
      on.click={sandwich.take_away()}
    >
      <Icon name={icons.x}/>
    </button>
    <div class="segmented" role="group" aria-label="Pace">
      for pace in Pace.all {
        <button aria-pressed={sandwich.pace == pace} on.click={sandwich.set_pace(pace)}>
          {pace.label}
        </button>
      }
    </div>
  </section>
}
