// Finds which folder a job is working in, from /proc.
import io
import unix

// Keys typed into these go on to other terminals, so their own folder says nothing of the work.
const multiplexers: List<Text> = ["tmux", "tmux: client", "screen", "zellij"]

type ProcessEntry { pid: Int, name: Text, group: Int }

// Returns none if it can't be told, as for another user's job or a multiplexer.
pub fn folder_of_job(group: Int) -> Text? {
  if read_process(group) is some(leader) {
    if runs_multiplexer(leader) { return none }
    if working_folder(leader.pid) is some(folder) { return folder }
  }

  // A pipeline's first process often ends before the rest, as in `cat notes | less`.
  names = io.list_names("/proc") catch _ { return none }
  members = names
    .filter_map(name => read_process(try name.to_int()))
    .filter(process => process.group == group)
  if members.any(process => is_multiplexer(process)) { return none }
  for process in members {
    if working_folder(process.pid) is some(folder) { return folder }
  }

  none
}

// A script may have started it, as in `sh -c 'tmux attach || tmux new'`. A keystroke waits for
// this, so it follows the job's own children and doesn't list all of /proc.
fn runs_multiplexer(process: ProcessEntry) -> Bool {
  is_multiplexer(process)
    or children_of(process.pid)
      .any(child => child.group == process.group and runs_multiplexer(child))
}

// Another relay counts too, since it makes its own notes.
fn is_multiplexer(process: ProcessEntry) -> Bool {
  multiplexers.has(process.name) or process.name == read_process(Process.pid())?.name
}

fn children_of(pid: Int) -> List<ProcessEntry> {
  listed = io.read("/proc/{pid}/task/{pid}/children") catch _ { return [] }
  listed.words().filter_map(child => read_process(try child.to_int()))
}

// The link may lead anywhere, which is why the limits say `may read anything`.
fn working_folder(pid: Int) -> Text? {
  link: Path = "/proc/{pid}/cwd"
  io.real_path(link.any_links()) catch _ { none }
}

fn read_process(pid: Int) -> ProcessEntry? {
  stat = io.read("/proc/{pid}/stat") catch _ { return none }
  parse_stat(stat.utf8_lossy())
}

// Reads "PID (NAME) STATE PARENT GROUP …". The name may have spaces and parentheses in it.
fn parse_stat(stat: Str) -> ProcessEntry? {
  (pid, some(rest)) = stat.cut('(') else return none
  (name, some(fields)) = rest.cut_last(')') else return none
  group = try fields.words().get(2)
  ProcessEntry { pid: try pid.trim().to_int(), name, group: try group.to_int() }
}

expect parse_stat("71 (a) (b c) S 1 70 69 0")
  == ProcessEntry { pid: 71, name: "a) (b c", group: 70 }

expect parse_stat("") is none
