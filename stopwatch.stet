// Adds up how a run's threads spend their time. It's only told what a scheduler has decided, and no
// decision reads it, so no time can change what's started, booked or released.
import ./report { Timing }
import ./scheduler { ThreadCount }

pub type Stopwatch {
  pub readonly threads: ProofOnly<Int>,
  // This is none until a thread is first busy.
  start: MonotonicTime? = none,
  latest: MonotonicTime = MonotonicTime.distant_past(),
  // What the threads have been doing since `latest`.
  busy: Size = 0,
  starved: Size = 0,
  until_latest: Timing = Timing {},
  // This stops at the last change in the number of busy threads, so asking for a task in vain
  // doesn't extend it.
  pub readonly timing: Timing = Timing {},
}
  claim @busy + @starved <= @threads, @until_latest.fits(@threads), @timing.fits(@threads)
  claim if @start is some(start) {
    @until_latest.elapsed == @latest - start
  } else {
    @until_latest.elapsed == 0s
  }

pub fn Stopwatch.new(threads: ThreadCount) -> Stopwatch {
  Stopwatch { threads: proof_only(threads) }
}

// Records how many threads are running a task from now on, and how many are idle for lack of
// memory. A time that's earlier than the latest one counts as that one.
pub inline fn Stopwatch.record(edit self, now: MonotonicTime, busy: Size, starved: Size) {
  proved require busy + starved <= @threads
  claim never panics

  earlier = replace(edit @latest, max(@latest, now))
  if @start is some(start) {
    span = i128((@latest - earlier).micros())
    @until_latest.elapsed = @latest - start
    @until_latest.busy_micros += span * @busy
    @until_latest.starved_micros += span * @starved
  }

  if busy != @busy {
    @start = @start else @latest
    @timing = @until_latest
  }

  @busy = busy
  @starved = starved
}
