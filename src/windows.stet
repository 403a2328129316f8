// Her real terminal: its modes, its size, and whether the relay has it. Nothing here reads a key.
import exec
import net
import unix
import ./ioctls

pub data NoTerminal {}

pub NoTerminal is Shown {
  fn text(self) -> LogLine { "run needs a terminal for both input and output" }
}

pub type Window { pub readonly keyboard: net.ConnId }

pub fn Window.find() -> Window {
  :ok(keyboard) = Exec.standard_stream(:input) else fail NoTerminal {}
  Window { keyboard }
}

// Returns these options, with a pseudo-terminal that has the window's modes and size.
pub fn Window.add_matching_terminal(self, options: exec.Start) -> exec.Start {
  if not Terminal.is_terminal(:output) { fail NoTerminal {} }
  :ok(modes) = Exec.modes(@keyboard) else fail NoTerminal {}
  :ok(rows, columns) = Exec.window_size(@keyboard) else fail NoTerminal {}
  exec.Start {
    ..options,
    input: :terminal,
    output: :terminal,
    error: if Terminal.is_terminal(:error) { :terminal } else { :inherit },
    terminal_modes: modes,
    rows,
    columns,
  }
}

pub fn Window.has_closed(self) -> Bool { not Terminal.is_terminal(:input) }

// Once the window has closed, the relay is in neither the foreground nor the background.
pub fn Window.has_relay_in_foreground(self) -> Bool {
  Exec.foreground(@keyboard) == :ok(Process.identity().process_group)
}

pub fn Window.has_relay_in_background(self) -> Bool {
  Exec.foreground(@keyboard) is :ok(group) and group != Process.identity().process_group
}

// The relay can't start without this, so unlike `set_mode` it may fail.
pub fn Window.start_raw_mode(self) {
  :done(_) = Terminal.set_input_mode(:raw) else fail NoTerminal {}
}

// In the background the mode is her shell's to set, and trying would stop the relay.
pub fn Window.set_mode(self, mode: unix.InputMode) {
  if @has_relay_in_background() { return }
  _ = Terminal.set_input_mode(mode)  // This fails if the window has closed.
}

pub fn Window.copy_size_to(self, pty: net.ConnId) {
  if not ioctls.copy_size(@keyboard, pty) and Terminal.size(:input) is :ok(columns, rows) {
    _ = Exec.resize(pty, rows, columns)
  }
}
