// payout [--machine FOLDER] COMMAND
//
// Each run is the machine being switched on for one job. Runs take turns, by a lock on the folder.
import cli
import io
import system
import ./coins { Coins, Count, tube_count }
import ./journal
import ./ledger { Ledger }
import ./report
import ./simulator { World }
import ./tube { Design }

// Pays change from simulated coin tubes, and keeps its books through power cuts.
data Options {
  machine: cli.File?,  // the machine's folder (./machine if it's left out)
  command: Command,
}

type Command =
  | init(Setup)  // set up a new machine
  | status       // print what the controller knows of each tube
  | peek         // print what's really in the simulated tubes

data Setup {
  capacity: Count = 100,  // how many coins a tube can hold
  low_mark: Count = 5,    // the sensor reads low at this many coins or fewer
  coins: Count = 0,       // how many coins each tube starts with
}
  where low_mark < capacity, "--low-mark has to be below --capacity",
    coins <= capacity, "--coins is above --capacity"

Options is cli.Cli { machine as "-m --machine FOLDER", command as "COMMAND" }
Setup is cli.Cli

const fault_exit_code: u8 = 3

fn init(folder: Path, setup: Setup) {
  io.make_folders(folder)
  _lock = io.lock("{folder}/")
  design = Design { capacity: setup.capacity, low_mark: setup.low_mark }
  journal.create(folder, () => {
    simulator.save(folder, World { design, tubes: Coins { counts: [setup.coins; tube_count] } })
    Ledger(design, setup.coins)
  })
}

// Waits for other runs on this machine to end. The system releases the lock however a run ends.
fn take_turn(folder: Path) -> io.Lock {
  if not simulator.is_installed(folder) { fail journal.never_set_up() }
  io.lock("{folder}/")
}

// Prints something about the machine without switching it on, so no coin moves.
fn inspect<E>(folder: Path, describe: fn() -> Text fails E) {
  lock = take_turn(folder)
  text = describe()
  _ = take lock  // A slow reader mustn't hold up a customer.
  io.write_stdout(text)
}

fn run(options: Options) {
  folder: Path = if options.machine is some(named) { named.path() } else { "machine" }
  match options.command {
    :init(setup) => init(folder, setup)
    :status => inspect(folder, () => report.status(journal.read(folder)))
    :peek => inspect(folder, () => report.world(simulator.load(folder)))
  }
}

fn main() -> u8 {
  options = cli.read<Options>("payout") catch e { return cli.report(e) }
  run(options) catch e { return io.report(fault_exit_code, "payout: {e}") }
  0
}
