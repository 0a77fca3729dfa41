// The words and figures that several views show.
import ../rules/census { Tally }
import ../rules/figures { Figures }
import ../rules/junction { Kind }

pub table kind_title(kind: Kind) -> Str {
  :timed      => "Timed lights"
  :sensing    => "Sensing lights"
  :roundabout => "Roundabouts"
}

pub fn speed_text(tally: Tally) -> Text {
  if tally.speed() is some(speed) { "{speed.to_fixed(0)} km/h" } else { "no cars" }
}

pub fn trip_time_text(figures: Figures) -> Text {
  if figures.tenths_per_trip() is some(tenths) { "{tenths / 10}.{tenths % 10} s" } else { "–" }
}
