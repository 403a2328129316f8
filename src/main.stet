// The `hours` command.
import cli
import io
import settings
import unicode
import ./projects { Client }
import ./relay
import ./store

// Drafts a timesheet from when you type in your terminals, without keeping what you type.
type Hours =
  // start your shell, or the command after --, and note when you type in it
  | run(command: List<Text>)
  | project(ProjectCommand)  // say which folders are whose

type ProjectCommand =
  | add(folder: cli.File, client: Client)  // bill work in this folder, and below it, to a client
  | remove(folder: cli.File)               // forget a project
  | list                                   // print the projects

Hours is cli.Cli

type NotAProject { folder: Text }

NotAProject is Shown {
  fn text(self) -> LogLine { "{@folder} isn't a project" }
}

fn run_terminal(home: Path, command: [Text]) -> u8 {
  if command.first() is some(program) { return relay.run(home, program, command[1..]) }
  shell = settings.text("SHELL") else "/bin/sh"
  relay.run(home, "{shell}", [])
}

fn add_project(home: Path, folder: cli.File, client: Client) {
  real_folder = io.real_path(folder.path())
  if io.stat(folder.path())?.kind != :folder { fail io.error(folder.path(), :not_folder) }
  store.change_projects(home, projects => projects.clients[real_folder] = client)
}

fn remove_project(home: Path, folder: cli.File) {
  store.change_projects(home, projects => {
    // A project whose folder has gone can still be named as it's listed.
    listed: Text = if projects.clients.has(folder.text()) {
      folder.text()
    } else {
      io.real_path(folder.path())
    }

    if projects.clients.swap_remove(listed) is none { fail NotAProject { folder: listed } }
  })
}

fn list_projects(home: Path) {
  var rows = List<List<Text>>()
  for folder, client in store.load_projects(home).clients { rows.push([client, folder]) }
  Stdout.write(unicode.format_table(rows.sorted(), []))
}

fn run(command: Hours) -> u8 {
  home = store.find_home()
  match command {
    :run(words) => return run_terminal(home, words)
    :project(:add(folder, client)) => add_project(home, folder, client)
    :project(:remove(folder)) => remove_project(home, folder)
    :project(:list) => list_projects(home)
  }

  0
}

fn main() -> u8 {
  command = cli.read<Hours>("hours") catch e { return cli.report(e) }
  run(command) catch e { io.report(1, "hours: {e}") }
}
