fn sample() -> Projects {
  Projects { clients: Map.of_pairs([("/w/acme/vendor", "birch"), ("/w/acme", "acme")]) }
}

test "a project covers its folder and all that's below it" {
  expect sample().client_of(each("/w/acme", "/w/acme/src/deep")) == "acme"
}

test "the nearest project decides" { expect sample().client_of("/w/acme/vendor/src") == "birch" }

test "a folder above a project, or with a similar name, isn't in it" {
  expect sample().client_of(each("/", "/w", "/w/acme2", "/w/acm", "/old/w/acme", "")) is none
}

test "the root can be a project" {
  expect Projects { clients: Map.of_pairs([("/", "acme")]) }.client_of(each("/", "/w")) == "acme"
}
