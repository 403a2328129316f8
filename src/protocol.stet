// All that the relay and the leader say to each other. The relay's side is in jobs.stet, and the
// leader's is in leader.stet.
//
// Besides the signals below, the relay sees the leader stop when her program does, and end with her
// program's exit code. A leader that has stopped acts on nothing until it's sent SIGCONT.
import unix { SignalKind }

// The relay starts a copy of this program under this name, with her command as its arguments.
pub const leader_name: Setting = "hours-leader"

// The relay stands where her shell expects the job, so these are meant for the whole job. The relay
// passes them to the leader, which passes them on.
pub const job_signals: List<SignalKind> = [:hup, :int, :quit, :term, :usr1, :usr2]

// What the relay asks the leader to do with the job. Linux delivers these after any of the above.
pub table Request      | signal: SignalKind {
  resume_in_background | :rt1
  resume_in_foreground | :rt2
  hang_up              | :rt3
}

pub fn Request.from_signal(signal: SignalKind) -> Request? {
  Request.all.first_where(request => request.signal == signal)
}

// The leader tells the relay that her program has ended, since it may outlast that program.
pub const program_ended: SignalKind = :rt0

// From then on, the leader waits this long for the rest of the job, such as a `tee`, and the relay
// shows what that prints.
pub const last_output_time = 800ms
