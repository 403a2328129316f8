// The `project` and `rename` commands.
import cli
import io
import unicode
import /src/names { NewName }
import /src/store
import ./warnings { warn_of_closed_days }

pub data NotAProject { folder: Text }

pub NotAProject is Shown {
  fn text(self) -> LogLine { "{@folder} isn't a project" }
}

pub fn add_project(home: Path, folder: cli.File, client: NewName) {
  real_folder = io.real_path(folder.path())
  if io.stat(folder.path())?.kind != :folder { fail io.error(folder.path(), :not_folder) }
  store.add_project(home, real_folder, client)
}

pub fn remove_project(home: Path, folder: cli.File) {
  store.change_projects(home, projects => {
    // A project whose folder has gone can still be named as it's listed.
    listed: Text = if projects.clients.has(folder.text()) {
      folder.text()
    } else {
      io.real_path(folder.path())
    }

    if projects.clients.swap_remove(listed) is none { fail NotAProject { folder: listed } }
  })
}

pub fn list_projects(home: Path) {
  var rows = List<List<Text>>()
  for folder, client in store.load_projects(home).clients { rows.push([client, folder]) }
  Stdout.write(unicode.format_table(rows.sorted(), []))
}

pub fn rename_client(home: Path, from: Str, to: NewName) {
  store.rename_client(home, from, to)
  if from != to { warn_of_closed_days(home, from) }
}
