// These tests run the real main on a simulated computer.
import server/scenarios { CommandResult, run_command }

fn with_computer(scene: fn()) { scenarios.run(main, autostart: false, scene) }

// Runs a command that has to succeed, and returns what it prints.
fn output_of(command: Str) -> Text {
  result = run_command(command)
  expect (result.exit_code, result.stderr) == (0, "")
  result.stdout
}

// Each tube holds 10 coins at most, and reads low at 2.
fn with_machine(coins: Int, scene: fn()) {
  with_computer(() => {
    expect run_command("init --capacity 10 --low-mark 2 --coins {coins}") == CommandResult {
      stderr: "journal: journal wasn't in machine, so a new empty one was created there\n",
    }

    scene()
  })
}

test "a new machine knows its tubes exactly" with scenarios {
  with_machine(7, () => {
    expect output_of("status")
      == "tube 2.00: 7\ntube 1.00: 7\ntube 0.50: 7\ntube 0.20: 7\ntube 0.10: 7\ntube 0.05: 7\n"
    expect output_of("peek").ends_with("tube 0.05: holds 7, dropped 0\ntray: 0.00\n")
  })
}

test "a machine is set up once, before anything else" with scenarios {
  with_computer(() => {
    expect run_command("status") == CommandResult {
      exit_code: 3,
      stderr: "payout: the machine hasn't been set up: run init\n",
    }

    expect run_command("init --coins 101").exit_code == 2
    expect run_command("init --capacity 5").exit_code == 2
    expect run_command("-m other init --coins 3").exit_code == 0
    expect run_command("-m other init --coins 4")
      == CommandResult { exit_code: 3, stderr: "payout: the machine has already been set up\n" }
    expect output_of("-m other peek").starts_with("tube 2.00: holds 3,")
  })
}

test "whatever fails during init, the tubes and the journal end up agreeing" with scenarios {
  with_computer(() => {
    _ = simulate(() => run_command("init --coins 3"))
    _ = run_command("init --coins 4")
    count = if output_of("status").starts_with("tube 2.00: 3\n") { 3 } else { 4 }
    expect output_of("status").starts_with("tube 2.00: {count}\n")
    expect output_of("peek").starts_with("tube 2.00: holds {count},")
  })
}
