// Tells new input from the rest of a paste, and from keys that only waited behind one.
//
// The relay can't see when input was sent, but only when it gets to read it, and a program that
// reads slowly holds that up.

// A longer piece with keys in it was pasted.
const longest_typing = 64

// A terminal may take this long to send more of a paste, as over ssh.
const longest_gap = 1s

// `left` is how much longer the relay has to wait for input before any is new. Short waits add up,
// so that steady typing can't prolong a paste.
pub type Freshness { left: Duration = 0s }
  claim 0s <= @left <= 1s

pub fn Freshness.new() -> Freshness { Freshness {} }

// Input may be waiting that was sent long ago.
pub fn Freshness.hold_up(edit self) { @left = longest_gap }

// `waited` is how long the terminal was silent before this piece of input.
pub fn Freshness.is_new_key(edit self, has_key: Bool, size: Int, waited: Duration) -> Bool {
  require waited >= 0s
  claim if result { has_key }

  // Nothing that came before a second's silence can hide a key after it.
  claim if has_key and waited >= 1s { result }

  @left = max(@left - waited, 0s)
  is_new = has_key and @left == 0s
  if has_key and size > longest_typing { @left = longest_gap }
  is_new
}
