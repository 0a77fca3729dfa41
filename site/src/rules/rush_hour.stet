// Left alone, traffic comes in waves, and each is higher than the one before.
import ./trips { Traffic }

const ticks_per_wave = 1600
const lull = 75
const first_peak = 100
const growth = 4

// The city opens this far into its first wave, so that it's busy from the start.
const head_start = 600

pub fn traffic_at(tick: Size) -> Traffic {
  (wave, within) = ((tick + head_start) / ticks_per_wave, (tick + head_start) % ticks_per_wave)
  peak = min(first_peak + wave * growth, 150)

  // A wave rises for half of its time, holds for a quarter, and falls for a quarter.
  rise = ticks_per_wave / 2
  lull + (peak - lull) * min(min(within, rise), (ticks_per_wave - within) * 2) / rise
}

expect [0, 200, 600, 1000, 1800, 1_001_800].map(tick => traffic_at(tick))
  == [93, 100, 100, 75, 104, 150]
