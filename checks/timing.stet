// Times work on this thread's CPU clock, so it doesn't matter how busy the machine is.
import cores
import unix { Process }

// The clock would miss what other threads did, so this panics unless there's just one core.
pub fn seconds_of<E>(work: fn() fails E) -> F64 fails E {
  if cores.count() != 1 { panic("set STET_CORES to 1") }
  start = Process.read_clock(:thread)
  work()
  F64(Process.read_clock(:thread) - start) / 1e9
}
