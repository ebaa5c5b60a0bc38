// A machine is a folder that holds a journal and the simulated tubes. Runs take turns, by a lock on
// the folder, which the system releases however a run ends.
import error
import io
import ./coins { Coins, Count, tube_count }
import ./journal
import ./ledger { Ledger }
import ./simulator { World }
import ./tube { Design }

type State =
  | new            // It may have a journal, as an interrupted `init` leaves, but has had no payout.
  | whole          // It has its tubes, and so has had a journal.
  | without_tubes  // It has had a payout, so it may owe someone.

fn is_whole(folder: Path) -> Bool { simulator.is_installed(folder) }

fn state_of(folder: Path) -> State {
  if is_whole(folder) { return :whole }
  if journal.has_payout(folder) { :without_tubes } else { :new }
}

pub fn set_up(folder: Path, design: Design, coins: Count) {
  io.make_folders(folder)
  _lock = io.lock("{folder}/")
  if is_whole(folder) {
    simulator.sync(folder)
    _ = journal.read(folder)  // If it's damaged or lost, that's the thing to report.
    fail error.other("the machine has already been set up")
  }

  // This refuses a machine that's without its tubes. It opens the journal to write, and so finds a
  // payout even with the idle file gone, which `state_of` wouldn't.
  journal.create(folder, Ledger(design, coins))

  // The tubes come last, since they make the machine whole.
  simulator.save(folder, World { design, tubes: Coins { counts: [coins; tube_count] } })
}

// What a command can't do without.
pub type Need = books | tubes

// Waits for other runs on this machine to end, and fails if it lacks what the command needs.
pub fn take_turn(folder: Path, need: Need) -> io.Lock {
  lock = io.lock("{folder}/") catch io.Error { reason: :missing | :not_folder, .. } {
    fail not_set_up()
  }

  match state_of(folder) {
    :new => fail not_set_up()
    :without_tubes if need is :tubes => fail error.other("the tubes are missing")
    :without_tubes | :whole => lock
  }
}

fn not_set_up() -> error.Error { error.other("the machine hasn't been set up: run init") }
