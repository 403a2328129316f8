// The leader is a second copy of this program, which does for her job on the pseudo-terminal what
// her shell would do on a bare one. It reads neither keys nor screens.
//
// The first process on a new terminal leads a session. Linux doesn't let Ctrl-Z stop that one's
// group, and hangs up the job in the foreground when that process ends. With the leader in that
// place, her job can stop, run in the background, get her signals as a whole and outlast her
// program.
import exec
import net
import sockets
import tasks
import unix
import ./foreground
import ./protocol { Request, job_signals, last_output_time, leader_name, program_ended }
import ./starting

const starter_name: Setting = "hours-starter"

// A copy of this program knows its part by the name that it's started with. Returns its exit code,
// or none if this process is no such copy.
pub fn play_part() -> u8? {
  :ok(name) = Process.program_name() else return none
  words: List<Text> = Env.args().map(word => "{word}")
  if name != leader_name and name != starter_name { return none }
  :ok(terminal) = Exec.standard_stream(:input) else panic("the relay gave it a terminal")
  if name == leader_name { return lead(terminal, words) }

  // The starter takes the terminal for its group, and then becomes her program. If the leader
  // handed it over, the program could find itself in the background first.
  _ = Exec.reclaim_foreground(terminal)
  fail starting.step_aside(try words.first(), words[1..])
}

fn lead(terminal: net.ConnId, words: [Text]) -> u8 {
  relay = Process.identity().parent
  sockets.receive_signals(job_signals + Request.all.map(request => request.signal), signals => {
    program = starting.start_copy(words, exec.Start {
      ..starting.inheritance(),
      input: :inherit,
      output: :inherit,
      error: :inherit,
      group: :new_group,
      argv0: starter_name,
    })

    group = Exec.pid(program)
    (_, ended) = tasks.race(() => obey_relay(signals, terminal, program), () => follow(program))
    code = ended else return unix.SignalKind.hup.exit_code()
    leave_rest_running(relay, terminal, group)
    code
  })
}

// When the leader ends, Linux takes /dev/tty from the job, and hangs up whatever is in the
// foreground. So it waits a little, and then takes the terminal back as her shell would.
fn leave_rest_running(relay: Int, terminal: net.ConnId, group: Int) {
  if relay > 1 and relay == Process.identity().parent {
    _ = ProcessControl.signal(relay, program_ended)
  }

  wait_for_whole_job(group, last_output_time)
  _ = Exec.reclaim_foreground(terminal)
}

// Returns the program's exit code, or none if it's canceled.
fn follow(program: exec.ChildId) -> u8? {
  loop {
    match Exec.wait(program) {
      :exited(code) => return u8(code)
      :killed(signal) => return u8(128 + signal)
      :stopped(_) => {
        // A suspended relay shows nothing, and a pager under her program has yet to put the screen
        // back. There's a limit, since some of the job may ignore Ctrl-Z.
        wait_for_whole_job(Exec.pid(program), 500ms)
        if not tasks.is_canceled() { stop_leader() }
      }
      :canceled => return none
      else => panic("nothing else waits for the program")
    }
  }
}

// Returns once all of the job has stopped or ended, or at the limit.
fn wait_for_whole_job(group: Int, limit: Duration) {
  deadline = Clock.monotonic() + limit
  while foreground.is_any_running(group) and Clock.monotonic() < deadline {
    if tasks.sleep(2ms) is not :woke { return }
  }
}

// Returns when the relay is ending or has been killed, or it's canceled.
fn obey_relay(signals: sockets.SignalQueue, terminal: net.ConnId, program: exec.ChildId) {
  var in_background = false
  loop {
    signal = signals.next() else return

    // A relay that's killed asks for nothing, but its terminal hangs up.
    if signal is :hup and not Terminal.is_terminal(:input) { break }
    match Request.from_signal(signal) {
      none => _ = Exec.signal(program, signal, group: true)
      some(:resume_in_background) => {
        in_background = true
        _ = Exec.reclaim_foreground(terminal)
        _ = Exec.signal(program, :cont, group: true)
      }
      some(:resume_in_foreground) => {
        in_background = false
        _ = Exec.set_foreground(terminal, program)
        _ = Exec.signal(program, :cont, group: true)
      }
      some(:hang_up) => break
    }
  }

  // The leader now ends, as her shell does. Linux then hangs up the job in the foreground, even if
  // it's another user's, and continues any that's stopped.
  if in_background or Exec.foreground(terminal) is :ok(group) and group != Exec.pid(program) {
    _ = Exec.signal(program, :hup, group: true)
  }
}

// Once the terminal has hung up, nobody would continue it.
fn stop_leader() {
  leader = Process.pid()
  if leader > 1 and Terminal.is_terminal(:input) { _ = ProcessControl.signal(leader, :stop) }
}
