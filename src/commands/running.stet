// The `run` command.
import io
import settings
import /src/relay
import /src/starting
import /src/store

pub fn run_terminal(command: [Text]) -> u8 {
  if command.first() is some(program) { return run_program(program, command[1..]) }
  shell = settings.text("SHELL") else "/bin/sh"
  run_program("{shell}", [])
}

// Having nowhere to keep notes mustn't take her terminal away.
fn run_program(program: Str, arguments: [Text]) -> u8 {
  home = store.find_home() catch e {
    io.print_error("hours: nothing is being noted: {e}")
    fail starting.step_aside(program, arguments)
  }

  relay.run(home, program, arguments)
}
