// The program keeps time by counting the kernel's updates of its figures.

// The kernel really takes a tick longer, which only `pulse` has to allow for.
pub const update_period = 5s

// A single sample of a busy server is too erratic to say where its load is heading, so the verdict
// and the forecasts go by this many.
pub const last_30s_updates = updates_in(30s)

pub fn updates_in(time: Duration) -> Size { time / update_period }
pub fn time_of(updates: Size) -> Duration { update_period * updates }
