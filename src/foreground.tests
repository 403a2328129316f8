import file_details
import system { FakeDisk }
import unix { FakeProcess }

with Fs, Disk, FileInfo, FileControl = FakeDisk.new(), Process = FakeProcess.new()

// The job that's in the foreground of her window.
const job = 70

// Puts a process in /proc. `thread` is the one in its parent that started it, counting from 0.
// `foreground` is the job in the foreground of its terminal, or -1 if it has no terminal.
fn add_process(
  pid: Int,
  name: Str,
  group: Int = job,
  parent: Int = 1,
  thread: Int = 0,
  foreground: Int = job,
  folder: Path = "/w/acme",
) {
  terminal = if foreground > 0 { 34816 + foreground } else { 0 }
  Fs.write_file("/proc/{pid}/stat", "{pid} ({name}) S {parent} {group} 1 {terminal} {foreground} 0")
  task = parent + 1000 * thread
  io.make_folders("/proc/{parent}/task/{task}")
  file_details.append("/proc/{parent}/task/{task}/children", "{pid} ", 0o600)
  io.make_folders(folder)
  file_details.make_symlink(folder, "/proc/{pid}/cwd")
}

// This is written out again so that a name can't be lost from the program's list unnoticed.
fn each_multiplexer() -> Text {
  each("tmux", "tmux: client", "screen", "zellij", "abduco", "dtach")
}

test "a job's folder is its leader's" {
  add_process(job, "make")
  add_process(71, "cc", parent: job, folder: "/w/birch")
  expect folder_of_job(job) == "/w/acme"
}

test "once the leader has gone, it's that of a process in the same job" {
  add_process(60, "bash", group: 60)
  add_process(71, "less", folder: "/w/birch")
  expect folder_of_job(job) == "/w/birch"
  expect folder_of_job(80) is none
}

test "a multiplexer's folder says nothing of the work" {
  add_process(job, each_multiplexer())
  expect folder_of_job(job) is none
}

test "nor does that of a script that runs one" {
  add_process(job, "sh")
  Fs.write_file("/proc/70/task/70/children", "71 ")  // This child has just gone.
  add_process(72, "tmuxinator", parent: job)
  add_process(73, each_multiplexer(), parent: 72)
  expect folder_of_job(job) is none
}

test "nor that of a job with one in it, once the leader has gone" {
  add_process(71, "sh")
  add_process(72, each_multiplexer())
  expect folder_of_job(job) is none
}

test "a multiplexer in the background doesn't hide the shell's folder" {
  add_process(job, "bash")
  add_process(71, each_multiplexer(), group: 71, parent: job)
  expect folder_of_job(job) == "/w/acme"
}

test "a terminal that leads back to hers doesn't send the search in a circle" {
  add_process(job, "sh")
  add_process(71, "wrapper", group: 71, parent: job, foreground: 71)
  add_process(72, "wrapper", parent: 71)
  expect folder_of_job(job) == "/w/acme"
}

// Each call on the fake disk takes a little time.
test "a slow search is soon given up, and what it had found isn't trusted" {
  add_process(job, "make")
  for pid in 100..400 { add_process(pid, "cc", parent: job) }
  started = Clock.monotonic()
  expect folder_of_job(job) is none
  expect Clock.monotonic() - started < 600ms
}

// What a job may start, and whether her keys could then be for work in another folder.
table Part           | may_lead_elsewhere: Bool {
  helper             | false
  background_job     | false
  daemon             | false
  terminal_here      | false
  terminal_elsewhere | true
  terminal_with_tmux | true
  multiplexer        | true
}

// Each part comes with the process and the thread that start it.
type Parts = List<(Part, u8, u8)> where it.size <= 5

test "a job of any shape has a folder just when her keys can't lead to another" (
  parts: Parts,
  has_leader: Bool,
) {
  shell = 60
  first = if has_leader { job } else { job + 1 }
  add_process(shell, "bash", group: shell, folder: "/w/birch")
  add_process(first, "sh", parent: shell)
  var members: List<Int> = [first]
  for at, (part, starter, drawn_thread) in parts {
    (pid, thread) = (100 + at, Int(drawn_thread) % 3)

    // The shell starts the stages of a pipeline.
    starters = if part is :helper | :multiplexer { members + [shell] } else { members }
    parent = starters[Int(starter) % starters.size]
    match part {
      :helper => {
        add_process(pid, "cat", job, parent, thread)
        members.push(pid)
      }
      :multiplexer => add_process(pid, "tmux", job, parent, thread)
      :background_job => add_process(pid, "tmux", pid, parent, thread, folder: "/w/birch")
      :daemon => add_process(pid, "tmux", pid, parent, thread, foreground: -1, folder: "/w/birch")
      :terminal_here => add_process(pid, "sh", pid, parent, thread, foreground: pid)
      :terminal_elsewhere => add_process(pid, "sh", pid, parent, thread, pid, folder: "/w/birch")
      :terminal_with_tmux => add_process(pid, "tmux", pid, parent, thread, foreground: pid)
    }
  }

  if parts.any(part => part.0.may_lead_elsewhere) {
    expect folder_of_job(job) is none
  } else {
    expect folder_of_job(job) == "/w/acme"
  }
}
