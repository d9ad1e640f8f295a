// Requests to stop. They end a setup or the test, but never the cleanup.
import sockets
import tasks
import unix

pub type Interrupts { queue: read sockets.SignalQueue, first: unix.SignalKind? = none }

// Holds off SIGINT, SIGTERM and SIGHUP until the work is done. The program then ends by the first
// that came, as shells expect.
pub fn deferred<E>(work: fn(edit Interrupts) -> u8 fails E) -> u8 {
  sockets.receive_signals([:int, :term, :hup], queue => {
    var interrupts = Interrupts { queue }
    code = work(edit interrupts)
    if interrupts.has_come() and interrupts.first is some(signal) {
      Signals.exit_with_signal(signal)
    }

    code
  })
}

pub fn Interrupts.has_come(edit self) -> Bool {
  if @first is none { @first = @queue.next(wait: 0s) }
  @first is not none
}

// Runs the work, and cancels it if a signal comes meanwhile.
pub fn Interrupts.may_cancel<T: Owned>(edit self, work: fn() -> T) -> T {
  (answer, signal) = tasks.race(work, () => @queue.next())
  @first = @first else signal
  answer
}
