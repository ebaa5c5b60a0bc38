// Keeps the ledger on disk, as a snapshot and the events since then.
import bytes { Bytes }
import error
import system
import server/wal
import ./ledger { Event, Ledger }

const log_name = "journal"

// Every start replays the log, so it's kept short.
const checkpoint_bytes = 64 * 1024

type Record = snapshot(Ledger) | event(Event)

Record is Bytes { is_saved = true }

pub unique type Journal { log: wal.BlockingLog, pub readonly ledger: Ledger }

// Returns false if the record can't be read, or can't follow the earlier ones.
fn replay(edit ledger: Ledger?, saved: [u8]) -> Bool {
  // A saved event reaches the ledger once, as it was saved.
  spec record = bytes.try_decode<Record>(saved)
  claim before Ledger.apply(_, event) { record is some(:event(decoded)) and decoded == event }
  claim Ledger.apply.calls.size <= 1
  claim if result and record is some(:event(_)) { Ledger.apply returned _ }

  match bytes.try_decode<Record>(saved) else return false {
    :snapshot(snapshot) => ledger = snapshot
    :event(event) => {
      edit so_far = ledger else return false
      so_far.apply(event) catch _ { return false }
    }
  }

  true
}

fn lost() -> error.Error { error.other("the machine's journal has been lost") }

// The log is a server's library, and what it says of damaged or misplaced files advises a backup.
// Here that would forget coins that have been paid.
fn in_our_words(take failure: error.Error) -> error.Error {
  if failure.cause is not :damaged | :setting { return failure }
  error.other(
    "the journal is damaged. Keep its files, and don't restore a backup, which could pay coins twice"
  )
}

// If its files are changed while it writes, the library logs that, and then says to copy them in
// again or to use what's there. This passes on just the first sentence.
type WithoutAdvice {}

WithoutAdvice is Log {
  forward is_enabled

  fn line(self, line: LogLine) {
    Log.line(system.unquoted_line(line.unquoted().cut_text(". ").0))
  }

  fn record(self, record: system.LogRecord) { @line(record.text()) }
}

fn open_log(folder: Path, edit ledger: Ledger?) -> wal.BlockingLog {
  wal.open_blocking(folder, log_name, saved => replay(edit ledger, saved)) catch e {
    fail in_our_words(e)
  }
}

// Starts a journal with this ledger. It may take the place of one that has had no payout, such as
// an interrupted `init` leaves.
pub fn create(folder: Path, first: Ledger) {
  var ledger: Ledger? = none
  var log = open_log(folder, edit ledger)
  if ledger is some(earlier) and earlier.payout_count > 0 {
    fail error.other("the journal has payouts in it, so it can't be started over")
  }

  log.append(bytes.encode(Record.snapshot(first)))
}

pub fn open(folder: Path) -> Journal {
  var ledger: Ledger? = none
  var log = open_log(folder, edit ledger)
  log.set_checkpoint_size(checkpoint_bytes)

  // Otherwise a power cut might take back records that this run has acted on.
  if not log.is_ok() {
    fail error.other("the disk has no room to repair the journal")
  }

  Journal { log, ledger: ledger else fail lost() }
}

// Reads the ledger if there is one, and changes nothing on disk.
fn find(folder: Path) -> Ledger? {
  var ledger: Ledger? = none
  wal.read(folder, log_name, saved => replay(edit ledger, saved)) catch e {
    if e.cause is :missing { return none }
    fail in_our_words(e)
  }

  ledger
}

pub fn read(folder: Path) -> Ledger { find(folder) else fail lost() }

pub fn has_payout(folder: Path) -> Bool { find(folder) is some(ledger) and ledger.payout_count > 0 }

// Applies the event, and returns once it's on disk. An event that the ledger refuses changes
// nothing. After any other failure the ledger may be ahead of the disk, so the run has to end.
pub fn Journal.record(edit self, event: Event) {
  claim if succeeds { wal.BlockingLog.append returned _ }
  claim before wal.BlockingLog.append(_, saved) {
    saved == bytes.encode(Record.event(event)) and Ledger.apply(_, event) returned _
  }

  // These tell the controller when it's free for another job.
  claim if succeeds and event is :closed | :collected { @ledger.is_idle() }
  claim if succeeds and event is :collected { @ledger.period.waiting.size() == 0 }
  claim if succeeds and event is not :refilling(_) | :storing(_) and not event.is_at_the_office() {
    @ledger.refill is none
  }

  claim if succeeds and event is :closed | :collected and (old @ledger).knows_sensors() {
    @ledger.knows_sensors()
  }

  // Once no job is left, only the disk can stop a collection.
  claim if event is :collected and (old @ledger).is_ready() {
    succeeds or wal.BlockingLog.append failed _
  }

  @ledger.apply(event)
  with Log = WithoutAdvice {} {
    @log.append(bytes.encode(Record.event(event)))
    @log.checkpoint_if_due(put => put(bytes.encode(Record.snapshot(@ledger))))
  }
}
