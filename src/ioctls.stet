// Does to terminals what Stet has no call for, by way of Perl. That's on nearly every Linux and
// starts in 2 ms, where a C library would share memory with her keys.
import exec
import net
import tasks

// Programs that show pictures need the size in pixels, which Stet can neither read nor set. Returns
// whether that worked.
pub fn copy_size(from: net.ConnId, to: net.ConnId) -> Bool { run_perl(size_script, [from, to]) }

// Copies descriptor 3's size to descriptor 4, by Linux's TIOCGWINSZ and TIOCSWINSZ.
const size_script = `open(FROM, "<&=3") && open(TO, "<&=4")`
  + ` && ioctl(FROM, 0x5413, $size) && ioctl(TO, 0x5414, $size) or exit 1`

pub fn drop_unread_input(pty: net.ConnId) { _ = run_perl(flush_script, [pty]) }

// Discards the input on the other side of descriptor 3, unseen, by TIOCGPTPEER and TCFLSH.
const flush_script = `open(PTY, "<&=3") && ($other = ioctl(PTY, 0x5441, 0400))`
  + ` && open(JOB, "<&=$other") && ioctl(JOB, 0x540B, 0) or exit 1`

fn run_perl(script: Str, terminals: List<net.ConnId>) -> Bool {
  options = exec.Start { extra_fds: terminals, settings: [exec.unset("*")] }
  :started(perl) = exec.start(exec.any_program("perl", ["-e", script]), options) else return false
  tasks.within(1s, () => exec.wait_for_end(perl)) is :whole(:exited(0))
}
