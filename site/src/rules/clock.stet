// A run's clock, which counts from its empty streets.
pub const ticks_per_second = 6
