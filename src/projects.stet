// Which client each folder belongs to.
import json { Json }
import ./names

pub type Client = Text where not it.is_blank(), "can't be blank"

// The keys are absolute paths with their links resolved, as Linux reports a working folder.
pub data Projects { clients: Map<Text, Client> = Map() }

pub Projects is Json { is_saved = true }

pub fn Projects.has_client(self, name: Str) -> Bool { @clients.any((_, client) => client == name) }

// The folders are the same, and just those that were `from`'s have changed hands.
pub spec fn Projects.is_renaming_of(self, was: Projects, from: Str, to: Str) -> Bool {
  every folder: Text {
    match was.clients.get(folder) {
      some(client) => @clients.get(folder) is some(now)
        and now == if client == from { to } else { client }
      none => not @clients.has(folder)
    }
  }
}

pub fn Projects.rename(edit self, from: Str, to: Client) {
  claim @is_renaming_of(old self, from, to)

  for _, edit client in @clients {
    if client == from { client = to }
  }
}

// Returns a client that this name would split in two. The project in the folder `replaced` is about
// to lose its spelling, so that isn't held against the name.
pub fn Projects.look_alike_of(self, name: Str, replaced: Str?) -> Client? {
  claim (result is not none)
    == ((every _, client in @clients { client != name })
      and any folder, client in @clients { folder != replaced and names.are_alike(client, name) })

  if @has_client(name) { return none }
  for folder, client in @clients {
    if folder != replaced and names.are_alike(client, name) { return client }
  }

  none
}

// The folder is the project's own, or lies below it. /w/acme2 isn't in /w/acme.
spec fn is_in(folder: [u8], project: [u8]) -> Bool {
  project == "/"
    or project.is_prefix_of(folder) and (project.size == folder.size or folder[project.size] == '/')
}

// The nearest project at or above the folder decides, so one project can lie inside another.
pub fn Projects.client_of(self, folder: Str) -> Client? {
  claim (result is none) == every project, _ in @clients { not is_in(folder, project) }
  claim if result is some(client) {
    any project, owner in @clients {
      owner == client and is_in(folder, project) and every other, _ in @clients {
        if is_in(folder, other) and other != "/" { other.size <= project.size }
      }
    }
  }

  var above = folder
  loop {
    invariant above.is_prefix_of(folder)
      and (above.size == folder.size or folder[above.size] == '/')
    invariant every other, _ in @clients {
      if is_in(folder, other) and other != "/" { other.size <= above.size }
    }

    if @clients.get(above) is some(client) { return client }
    (parent, some(_)) = above.cut_last('/') else return @clients.get("/")
    above = parent
  }
}
