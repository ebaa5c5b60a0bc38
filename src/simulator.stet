// Simulated coin tubes. Their file stands for the physical world, so it's separate from the
// journal, and the controller sees it only through the Mechanism port.
import io
import json { Json }
import tasks
import ./coins { Coin, Coins, Count, tube_count }
import ./mechanism { Mechanism }
import ./shutdown
import ./tube { Design }

// `tray` counts every coin that has ever fallen.
pub data World { design: Design, tubes: Coins, tray: [Size; tube_count] = [0; tube_count] }
  where every count in tubes.counts { count <= design.capacity }, "a tube is over its capacity"

World is Json { is_saved = true }

pub type Ordinal = Int where it >= 1

// What happens to this run's movements, which are numbered from 1.
pub data Conditions { cut_before: Ordinal?, cut_after: Ordinal?, move_time: Duration }

pub const power_cut_exit_code: u8 = 4

pub type Simulator { folder: Path, conditions: Conditions, world: World, movements: Size = 0 }

fn file_in(folder: Path) -> Path { "{folder}/tubes.json" }

pub fn is_installed(folder: Path) -> Bool { io.exists(file_in(folder)) }

pub fn save(folder: Path, world: World) { io.save(file_in(folder), "{json.encode(world)}\n") }

pub fn load(folder: Path) -> World { json.decode_saved<World>(io.read(file_in(folder))) }

// A run may have been killed just before it synced. Tubes that have been installed have to stay,
// and a coin that has fallen has to stay fallen.
pub fn sync(folder: Path) { io.sync_parent(file_in(folder)) }

pub fn Simulator.open(folder: Path, conditions: Conditions) -> Simulator {
  sync(folder)
  Simulator { folder, conditions, world: load(folder) }
}

// Ends the program with no cleanup, as a power cut does.
fn cut_power() {
  shutdown.print_last_words("payout: the power has been cut")
  tasks.quit(power_cut_exit_code)
}

// Moves some coins. They move halfway through the time that it takes, so that a kill can come on
// either side of that.
fn Simulator.move_to(edit self, take world: World) {
  @movements += 1
  _ = tasks.sleep(@conditions.move_time / 2)
  if @conditions.cut_before == @movements { cut_power() }
  save(@folder, world)
  @world = world
  if @conditions.cut_after == @movements { cut_power() }
  _ = tasks.sleep(@conditions.move_time / 2)
}

pub Simulator is Mechanism {
  fn release(edit self, coin: Coin) -> Mechanism.release {
    if @world.tubes.of(coin) == 0 { return :empty }
    var world = copy @world
    world.tubes.counts[Int(coin)] -= 1
    world.tray[Int(coin)] += 1
    @move_to(world) catch e { return :fault("{e}") }
    :fell
  }

  fn load(edit self, coin: Coin, offered: Count) -> Mechanism.load {
    room = @world.design.capacity - @world.tubes.of(coin)
    added = min(offered, room)
    var world = copy @world
    world.tubes.counts[Int(coin)] += added
    @move_to(world) catch e { return :fault("{e}") }
    :loaded(added, added == room)
  }

  fn is_low(self, coin: Coin) -> Bool { @world.tubes.of(coin) <= @world.design.low_mark }
}
