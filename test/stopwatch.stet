// The timer that the scripts here share. It counts CPU time, so other work on the machine makes
// little difference.

import unix

pub type Stopwatch { began_nanoseconds: Int }

pub fn Stopwatch.start() -> Stopwatch { Stopwatch { began_nanoseconds: nanoseconds_used() } }

pub fn Stopwatch.seconds(self) -> F64 { F64(nanoseconds_used() - @began_nanoseconds) / 1.0e9 }

fn nanoseconds_used() -> Int { unix.Process.read_clock(:thread) }
