// Runs the real main on a simulated machine. The tests that do so are in scenes/, by subject.
import server/scenarios { CommandResult, read_file, run_command }

pub const home = "/home/ann/.local/share/hours"

pub fn with_tool(scene: fn()) {
  scenarios.run(
    main,
    autostart: false,
    settings: ["HOME=/home/ann"],
    files: [("/w/acme/README", ""), ("/w/birch/README", "")],
    scene,
  )
}

// Runs a command that has to succeed, and returns what it prints.
pub fn hours(arguments: Str) -> Text {
  outcome = run_command(arguments)
  expect (outcome.exit_code, outcome.stderr) == (0, "")
  outcome.stdout
}

pub fn refusal(message: Str) -> CommandResult {
  CommandResult { exit_code: 1, stderr: "hours: {message}\n" }
}

pub fn is_refused_for(reason: Str, command: Str) -> Bool {
  outcome = run_command(command)
  outcome.exit_code == 1 and outcome.stderr.contains(reason)
}

pub fn saved_names() -> (Text?, Text?) {
  (read_file("{home}/projects.json"), read_file("{home}/assignments.json"))
}

test "her data is kept under the first variable that doesn't depend on where she is"
    with scenarios {
  with_tool(() => {
    (data_home, user_home) = (each_path("/xdg"), each_path("/ann"))
    outcome = run_command("XDG_DATA_HOME='{data_home}' HOME='{user_home}' project add /w/acme acme")
    if data_home == "/xdg" {
      expect read_file("/xdg/hours/projects.json") is not none
    } else if user_home == "/ann" {
      expect read_file("/ann/.local/share/hours/projects.json") is not none
    } else {
      expect outcome.exit_code == 1 and outcome.stderr.contains("HOME")
    }
  })
}

fn each_path(absolute: Str) -> Text {
  each(absolute, "", "data", ".", "../data", "~/data", " /data")
}

// This model is of closed days, by the hour. She types for one minute of every third hour, and each
// time for another client, so that a report shows where each of those minutes went.

// This model is of renames. It gives each project and assignment the new name from the start.
