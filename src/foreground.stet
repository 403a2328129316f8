// Finds which folder a job is working in, and whether any of it is running, from /proc.
import cores
import io
import tasks
import unix

// Keys typed into these go on to other terminals, so their own folder says nothing of the work.
const multiplexers: List<Text> = ["tmux", "tmux: client", "screen", "zellij", "abduco", "dtach"]

// A key waits for the search, and the job's folder may be on a mount that hangs.
const longest_search = 500ms

// `terminal` is a device's number, or 0 if it has none. `foreground` is the job that has that
// terminal's keys. A process that's asleep counts as running, unlike one that has stopped or ended.
type ProcessEntry {
  pid: Int,
  name: Text,
  is_running: Bool,
  parent: Int,
  group: Int,
  terminal: Int,
  foreground: Int,
}

// Returns none if it can't be told, as for another user's job, or one that may pass her keys on to
// work in another folder.
pub fn folder_of_job(group: Int) -> Text? {
  // Apart from reading /proc, it only reaches a disk by a call that it can give up on.
  claim never uses files except [io.read, io.list_names, working_folder]

  :whole(folder) = tasks.within(longest_search, () => folder_behind(group, [])) else return none
  folder
}

// This is false once each of the job's processes has stopped or ended.
pub fn is_any_running(group: Int) -> Bool { members_of(group).any(process => process.is_running) }

// `outer` has the jobs whose terminals led to this one's, so that the search can't go in a circle.
fn folder_behind(group: Int, outer: [Int]) -> Text? {
  members = members_of(group)
  folder = try first_folder(members)
  var seen = copy outer
  seen.push(group)
  if members.any(process => may_lead_elsewhere(process, folder, seen)) { none } else { folder }
}

fn first_folder(members: [ProcessEntry]) -> Text? {
  for process in members {
    if working_folder(process.pid) is some(folder) { return folder }
  }

  none
}

// Returns a job's processes, with its leader first. A keystroke waits for this, so it only lists
// all of /proc if the leader has gone, as it soon has in `cat notes | less`.
fn members_of(group: Int) -> List<ProcessEntry> {
  if read_process(group) is some(leader) {
    later_stages = children_of(leader.parent)
      .filter(process => process.group == group and process.pid != leader.pid)
    return ([leader] + later_stages).flat_map(stage => family_in_job(stage))
  }

  names = io.list_names("/proc") catch _ { return [] }
  names
    .filter_map(name => read_process(try name.to_int()))
    .filter(process => process.group == group)
}

fn family_in_job(process: ProcessEntry) -> List<ProcessEntry> {
  children = children_of(process.pid).filter(child => child.group == process.group)
  [process] + children.flat_map(child => family_in_job(child))
}

// Some programs give a child a terminal of its own, as `script` and vim do. There's no telling
// whether her keys are for the program or for the job in that terminal.
fn may_lead_elsewhere(process: ProcessEntry, folder: Str, seen: [Int]) -> Bool {
  is_multiplexer(process) or children_of(process.pid).any(child => {
    has_own_terminal = child.terminal != 0 and child.terminal != process.terminal
    has_own_terminal
      and not seen.has(child.foreground)
      and folder_behind(child.foreground, seen) != folder
  })
}

// Another relay counts too, since it makes its own notes.
fn is_multiplexer(process: ProcessEntry) -> Bool {
  multiplexers.has(process.name) or process.name == read_process(Process.pid())?.name
}

// Linux lists a child under the thread that started it.
fn children_of(pid: Int) -> List<ProcessEntry> {
  threads = io.list_names("/proc/{pid}/task") catch _ { return [] }
  var children = List<ProcessEntry>()
  for thread in threads {
    listed = io.read("/proc/{pid}/task/{thread}/children") catch _ { continue }
    children += listed.words().filter_map(child => read_process(try child.to_int()))
  }

  children
}

// The link may lead anywhere, which is why the limits say `may read anything`.
fn working_folder(pid: Int) -> Text? {
  link: Path = "/proc/{pid}/cwd"
  cores.without_blocking(() => io.real_path(link.any_links())) catch _ { none }
}

fn read_process(pid: Int) -> ProcessEntry? {
  stat = io.read("/proc/{pid}/stat") catch _ { return none }
  parse_stat(stat.utf8_lossy())
}

// Reads "PID (NAME) STATE PARENT …". The name may have spaces and parentheses in it.
fn parse_stat(stat: Str) -> ProcessEntry? {
  (pid, some(rest)) = stat.cut('(') else return none
  (name, some(fields)) = rest.cut_last(')') else return none
  [state, parent, group, _session, terminal, foreground, ..] =
    fields.words().list() else return none
  ProcessEntry {
    pid: try pid.trim().to_int(),
    name,
    is_running: state is "R" | "S" | "D",
    parent: try parent.to_int(),
    group: try group.to_int(),
    terminal: try terminal.to_int(),
    foreground: try foreground.to_int(),
  }
}

expect parse_stat("71 (a) (b c) S 1 70 69 34816 72 0") == ProcessEntry {
  pid: 71,
  name: "a) (b c",
  is_running: true,
  parent: 1,
  group: 70,
  terminal: 34816,
  foreground: 72,
}

expect parse_stat("") is none
