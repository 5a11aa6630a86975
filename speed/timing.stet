// Timing for the programs in this folder. It counts CPU time, since the scripts run side by side.

import unix

pub type TooSlow { job: Text, took: Duration, limit: Duration }

TooSlow is Shown {
  fn text(self) -> Text {
    "{@job} took {@took.ms()} ms, and should take under {@limit.ms()}"
  }
}

pub fn time_of<E>(work: fn() fails E) -> Duration fails E {
  start = unix.Process.read_clock(:thread)
  work()
  1us * ((unix.Process.read_clock(:thread) - start) / 1000)
}

pub fn expect_under(limit: Duration, job: Str, took: Duration) fails TooSlow {
  if took >= limit { fail TooSlow { job, took, limit } }
  Console.print("{job}: {took.ms()} ms, of {limit.ms()} allowed")
}

// This is for a job that has no limit.
pub fn print_time(job: Str, took: Duration) { Console.print("{job}: {took.ms()} ms") }
