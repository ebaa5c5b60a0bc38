// An orderly stop. A signal isn't a power cut, so it needn't leave a coin in doubt.
import io
import sockets { SignalQueue }
import tasks
import unix { SignalKind }

pub const signals: List<SignalKind> = [:int, :term, :hup]

pub data Stopped { signal: SignalKind }

pub port Shutdown {
  // Returns the signal that has asked the program to stop, if one has by the end of the wait.
  request(wait: Duration) within forever -> asked(SignalKind) | none_yet
}

pub data Watch { queue: read SignalQueue }

pub Watch is Shutdown {
  fn request(self, wait: Duration) -> Shutdown.request {
    if @queue.next(wait) is some(signal) { :asked(signal) } else { :none_yet }
  }
}

// Call this only where no coin is moving.
pub fn stop_if_asked() {
  if Shutdown.request(0s) is :asked(signal) { fail Stopped { signal } }
}

// How long the output has to be blocked before a signal is heeded. Until then a signal stays
// queued, so one that came during the last coin doesn't cost the customer a receipt.
const patience = 1s

// Prints the text, unless the output is blocked and a signal comes. Call this too only where no
// coin is moving.
pub fn print(text: Str) {
  claim if succeeds {
    last io.write_stdout(printed) returned _ and printed == text.bytes
  }

  claim succeeds or io.write_stdout failed _ or Shutdown.request returned :asked(_)

  (failure, request) = tasks.race(
    () => {
      io.write_stdout(text) catch e { return some(e) }
      none
    },
    () => if tasks.sleep(patience) is :woke { Shutdown.request(forever) } else { :none_yet },
  )

  if request is :asked(signal) { fail Stopped { signal } }
  if failure is some(e) { fail e }
}

// Prints a run's last words on standard error. If that's blocked, a new signal ends the run, and
// one that's already queued makes the log give up after a few seconds.
pub fn print_last_words(line: LogLine) {
  _ = sockets.until_signal(signals, patience, () => Log.line(line))
}
