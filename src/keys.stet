// Tells keystrokes from the other bytes that a terminal sends.
//
// A program can print a question, such as "where is the cursor?", and the terminal answers as if
// the answer were typed. If that counted, output alone would look like presence. Terminals also
// report focus changes and the mouse that way.

// A longer silence ends a sequence, so that an Escape key doesn't swallow what's typed later.
const sequence_timeout = 2s
const escape: u8 = 0x1b

// Where the input is in ECMA-48's grammar. It holds none of the input's bytes.
type State =
  | ground
  | after_escape
  | vt52_identity    // just after ESC /
  | maybe_control    // just after 0xc2, with which UTF-8 begins an 8-bit control
  | sequence_start   // just after ESC [
  | key_sequence     // in a control sequence that may be a key's
  | report           // in one that can't be
  | string(Content)  // in what may be an answer such as a color, a version or the clipboard
  | skipping(Int)    // in the rest of a character, or of an old mouse report

// What a string's first bytes say about it.
type Content =
  | device       // not known yet, in the digits after ESC P
  | system       // not known yet, just after ESC ]
  | application  // not known yet, just after ESC _
  | answer       // it begins as some terminal's answer does
  | odd          // it doesn't

pub type Scanner { state: State = :ground }

pub fn Scanner.new() -> Scanner { Scanner {} }

// A control sequence that ends as a terminal's reports do: the cursor's position, the terminal's
// attributes, status, size, parameters or modes, a change of focus or the mouse.
spec fn is_report(input: [u8]) -> Bool {
  input.size >= 3
    and input[0] == 27
    and input[1] == '['
    and (every at in 2..input.size - 1 { input[at] is ' '..='?' })
    and input[input.size - 1] is 'R' | 'c' | 'n' | 't' | 'x' | 'y' | 'I' | 'O' | 'M' | 'm'
}

// A control string with its terminator, whatever it says.
spec fn is_whole_string(input: [u8]) -> Bool {
  input.size >= 4
    and input[0] == 27
    and input[1] is 'P' | 'X' | ']' | '^' | '_'
    and (every at in 2..input.size - 2 { input[at] >= ' ' })
    and (input[input.size - 2..] == [27, '\\']
      or (input[input.size - 2] >= ' ' and input[input.size - 1] == 7))
}

// Returns whether this piece of input has a keystroke in it. A sequence may span several pieces.
// `waited` is how long the terminal was silent before this one.
pub fn Scanner.finds_key(edit self, input: [u8], waited: Duration = 0s) -> Bool {
  // Escape, Ctrl-Q and Ctrl-S aren't keys, whatever came before them.
  claim if input.all(byte => byte is 27 | 17 | 19) { not result }

  // Nor is an answer that comes in one piece.
  claim if is_report(input) or is_whole_string(input) { not result }

  // Nothing that came before a pause can hide plain typing after it.
  claim if waited > 2s and input.first() is some(' '..='~' | '\r') { result }

  if waited > sequence_timeout { @state = :ground }

  // Escape and then P, X, ^, _ or ] are commands in vim, and also open a string. If that begins as
  // no known answer does, it's typing unless its terminator comes with it.
  var found = false, is_odd_string_open = false
  for at, byte in input {
    invariant if is_report(input) {
      not found
        and not is_odd_string_open
        and (at != 1 or @state is :after_escape)
        and (not 1 < at < input.size or @state is :sequence_start | :key_sequence | :report)
    }

    invariant if is_whole_string(input) {
      not found
        and (at != 1 or @state is :after_escape)
        and (at != input.size or not is_odd_string_open)
        and if 1 < at < input.size {
          if input[at - 1] == 27 { @state is :after_escape } else { @state is :string(_) }
        }
    }

    invariant if waited > 2s and input.first() is some(' '..='~' | '\r') {
      if at == 0 { @state is :ground } else { found }
    }

    if byte is 0x11 | 0x13 { continue }  // Flow control may come even in the middle of an answer.
    if is_key(@state, byte) { found = true }
    if ends_string(@state, byte) { is_odd_string_open = false }
    @state = next_state(@state, byte)
    if @state is :string(:odd) { is_odd_string_open = true }
  }

  found or is_odd_string_open
}

table ends_string(state: State, byte: u8) -> Bool {
  :after_escape | '\\' => true
  :string(_)    | 0x07 => true
  _             | _    => false
}

// In doubt, this says no: a missed key costs seconds, and a false one could bill a night's build.
fn is_key(state: State, byte: u8) -> Bool {
  match state {
    // 0x80 to 0xbf can't begin a character.
    :ground => byte != escape and byte is not 0x80..=0xbf | 0xc2
    :maybe_control => byte is 0xa0..=0xbf
    :after_escape => byte != escape and byte is not '[' | ']' | 'P' | 'X' | '^' | '_' | '\\' | '/'
    // A capital names the terminal's model. Anything else may be a search in vim.
    :vt52_identity => byte != escape and byte is not 'A'..='Z'
    // The arrows, Home, End, Shift-Tab, the function keys and kitty's encoding of any key.
    :sequence_start | :key_sequence => byte is 'A'..='F' | 'H' | 'P' | 'Q' | 'S' | 'Z' | '~' | 'u'
    :report | :string(_) | :skipping(_) => false
  }
}

// The 8-bit terminator, 0x9c, doesn't end a string here, since it's also part of many characters.
table next_state(state: State, byte: u8) -> State {
  _                                | 0x1b                        => :after_escape
  :ground or :maybe_control        | 0x9b                        => :sequence_start
  :ground or :maybe_control        | 0x90 or 0x98 or 0x9d..=0x9f => :string(:answer)
  :ground                          | 0xc2                        => :maybe_control
  :ground                          | 0xc0..=0xdf                 => :skipping(1)
  :ground                          | 0xe0..=0xef                 => :skipping(2)
  :ground                          | 0xf0..=0xf7                 => :skipping(3)
  :after_escape                    | '/'                         => :vt52_identity
  :after_escape                    | '['                         => :sequence_start
  :after_escape                    | 'P'                         => :string(:device)
  :after_escape                    | ']'                         => :string(:system)
  :after_escape                    | '_'                         => :string(:application)
  :after_escape                    | 'X' or '^'                  => :string(:odd)
  :sequence_start                  | 'M'                         => :skipping(3)
  :sequence_start or :key_sequence | '0'..=';'                   => :key_sequence
  :sequence_start or :key_sequence or :report | ' '..='?'        => :report
  :string(_)                       | 0x07 or '\r'                => :ground
  :string(:device)                 | '0'..=';'                   => :string(:device)
  :string(:device)                 | ' '..='@'                   => :string(:answer)
  :string(:system)                 | '0'..='9' or 'l' or 'L'     => :string(:answer)
  :string(:application)            | '0'..='9' or 'G'            => :string(:answer)
  :string(:answer)                 | _                           => :string(:answer)
  :string(_)                       | _                           => :string(:odd)
  :skipping(3)                     | _                           => :skipping(2)
  :skipping(2)                     | _                           => :skipping(1)
  _                                | _                           => :ground
}
