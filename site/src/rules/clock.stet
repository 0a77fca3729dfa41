// A run's clock, which counts from its empty streets.
pub const ticks_per_second = 6

pub fn text(seconds: Size) -> Text { "{seconds / 60}:{(seconds % 60).zero_pad(2)}" }

expect [0, 59, 60, 102, 4503].map(seconds => text(seconds))
  == ["0:00", "0:59", "1:00", "1:42", "75:03"]
