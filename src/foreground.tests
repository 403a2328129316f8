import system { FakeDisk }
import unix { FakeProcess }

with Fs, Disk, FileInfo, FileControl = FakeDisk.new(), Process = FakeProcess.new()

// Puts a process in /proc. Its working folder is a real one here, and not a link.
fn add_process(pid: Int, name: Str, group: Int, children: Str = "") {
  Fs.write_file("/proc/{pid}/stat", "{pid} ({name}) S 1 {group} 1 0")
  Fs.write_file("/proc/{pid}/task/{pid}/children", children)
  Fs.write_file("/proc/{pid}/cwd/README", "")
}

// This is written out again so that a name can't be lost from the program's list unnoticed.
fn each_multiplexer() -> Text { each("tmux", "tmux: client", "screen", "zellij") }

test "a job's folder is its leader's" {
  add_process(70, "make", 70, children: "71 ")
  add_process(71, "cc", 70)
  expect folder_of_job(70) == "/proc/70/cwd"
}

test "once the leader has gone, it's that of a process in the same job" {
  add_process(60, "bash", 60)
  add_process(71, "less", 70)
  expect folder_of_job(70) == "/proc/71/cwd"
  expect folder_of_job(80) is none
}

test "a multiplexer's folder says nothing of the work" {
  add_process(70, each_multiplexer(), 70)
  expect folder_of_job(70) is none
}

test "nor does that of a script that runs one" {
  add_process(70, "sh", 70, children: "71 72 ")
  add_process(72, "tmuxinator", 70, children: "73 ")
  add_process(73, each_multiplexer(), 70)
  expect folder_of_job(70) is none
}

test "nor that of a job with one in it, once the leader has gone" {
  add_process(71, "sh", 70)
  add_process(72, each_multiplexer(), 70)
  expect folder_of_job(70) is none
}

test "a multiplexer in the background doesn't hide the shell's folder" {
  add_process(70, "bash", 70, children: "71 ")
  add_process(71, each_multiplexer(), 71)
  expect folder_of_job(70) == "/proc/70/cwd"
}
