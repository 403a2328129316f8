// Which client each folder belongs to.
import json { Json }

pub type Client = Text where not it.is_blank(), "can't be blank"

// The keys are absolute paths with their links resolved, as Linux reports a working folder.
pub data Projects { clients: Map<Text, Client> = Map() }

pub Projects is Json { is_saved = true }

// The nearest project at or above the folder decides, so one project can lie inside another.
pub fn Projects.client_of(self, folder: Str) -> Client? {
  var above = folder
  loop {
    if @clients.get(above) is some(client) { return client }
    (parent, some(_)) = above.cut_last('/') else return @clients.get("/")
    above = parent
  }
}
