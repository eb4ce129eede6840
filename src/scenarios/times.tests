// Times for tests to draw. They're made of small numbers, so that a failure shrinks well.

// A part of the kernel's period, in tenths of a second.
pub type Phase = Int where 1 <= it <= 50

// How much longer than 5 seconds the kernel's period is, in milliseconds.
pub type Tick = Int where 1 <= it <= 10

pub type Periods = Int where 0 <= it <= 7

// A time of up to 40 seconds.
pub data Length { periods: Periods, tenths: Phase }

pub fn Length.duration(self) -> Duration { 5s * @periods + 100ms * @tenths }
