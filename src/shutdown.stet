// An orderly stop. A signal isn't a power cut, so it needn't leave a coin in doubt.
import sockets { SignalQueue }
import unix { SignalKind }

pub const signals: List<SignalKind> = [:int, :term, :hup]

pub data Stopped { signal: SignalKind }

pub port Shutdown {
  // Returns the signal that has asked the program to stop, if one has.
  request() within forever -> asked(SignalKind) | none_yet
}

pub data Watch { queue: read SignalQueue }

pub Watch is Shutdown {
  fn request(self) -> Shutdown.request {
    if @queue.next(wait: 0s) is some(signal) { :asked(signal) } else { :none_yet }
  }
}

// Call this only where no coin is moving.
pub fn stop_if_asked() {
  if Shutdown.request() is :asked(signal) { fail Stopped { signal } }
}
