// A second picture, of the junction under the pointer, with the numbers that its lights go by.
import browser
import ../inspection { Inspection, Score }
import ../rules/signal { Phase }
import ./aim
import ./orders
import ./player
import ./readings
import ./words { kind_title }

table title(phase: Phase) -> Str {
  :north_south      => "N–S"
  :north_south_left => "N–S left"
  :east_west        => "E–W"
  :east_west_left   => "E–W left"
}

fn caption(seen: Inspection) -> Text {
  match seen.kind {
    :timed => "Cars behind, less cars ahead. A timer ignores it."
    :sensing => "Cars behind, less cars ahead. The most goes next."
    :roundabout => "{seen.cars.with_noun("car", "cars")} will need a gap in the circle."
  }
}

pub view CloseUp() {
  <section class="close-up" aria-label="Close-up">
    <div class="lens">
      <canvas
        id="lens"
        role="img"
        aria-label="A close-up of the junction under the pointer"
        on.mount={player.show_lens_on(element)}
      ></canvas>
      if readings.inspection is some(seen) {
        <h2>"{kind_title(seen.kind)} in {seen.place.title}"</h2>
      }
      <RideButton/>
    </div>
    if readings.inspection is some(seen) {
      if not seen.scores.is_empty() { <Scores scores={seen.scores}/> }
      <small class="muted">{caption(seen)}</small>
    }
  </section>
}

view RideButton() {
  <div class="ride">
    if readings.blocks_to_go is some(blocks) {
      <span>"{blocks.with_noun("block", "blocks")} to go"</span>
      <button class="small" on.click={orders.send(:end_ride)}>"Get out"</button>
    } else {
      <button class="small" on.click={orders.send(:ride_from(aim.for_close_up))}>
        "Ride along"
      </button>
    }
  </div>
}

view Scores(scores: [Score]) {
  <dl class="figures scores">
    for score in scores {
      <div class="{score.showing.name}">
        <dt>{title(score.phase)}</dt>
        <dd>"{score.difference}"</dd>
      </div>
    }
  </dl>
}
