const answers: List<Text> = [
  "\u{1b}[24;80R",     // the cursor's position
  "\u{1b}[?64;1;22c",  // device attributes
  "\u{1b}[>41;390;0c",
  "\u{1b}[0n",                          // status
  "\u{1b}[8;24;80t",                    // the window's size
  "\u{1b}[4;2$y",                       // a mode
  "\u{1b}[?1u",                         // kitty's keyboard flags
  "\u{1b}]11;rgb:0000/0000/0000\u{7}",  // the background color
  "\u{1b}]52;c;aGVsbG8=\u{1b}\\",       // the clipboard
  "\u{1b}]lÜber ✓ title\u{1b}\\",       // a title, whose bytes include the 8-bit terminator
  "\u{1b}P>|XTerm(390)\u{1b}\\",        // the version
  "\u{1b}P1$r0;1m\u{1b}\\",             // a setting
  "\u{1b}P0+r\u{1b}\\",                 // a capability
  "\u{1b}P!|00000000\u{1b}\\",          // the unit's number
  "\u{1b}P@kitty-cmd\{}\u{1b}\\",       // kitty's remote control
  "\u{1b}]Licon\u{1b}\\",               // an icon's label
  "\u{1b}_25a1;s\u{1b}\\",              // a numbered extension
  "\u{1b}_Gi=1;OK\u{1b}\\",             // kitty's graphics
  "\u{1b}[I",                           // focus
  "\u{1b}[O",
  "\u{1b}[<35;10;5M",  // the mouse
  "\u{1b}[MCab",
  "\u{1b}/Z",      // a terminal in VT52 mode
  "\u{1b}/K",      // a real VT52
  "\u{9b}24;80R",  // an 8-bit control, in UTF-8
  "\u{13}",        // flow control
  "\u{11}",
  "\u{1b}[24\u{13};80\u{11}R",
]

const keystrokes: List<Text> = [
  "a",
  "\r",
  "\u{3}",
  "Û",
  "語",
  "£",
  "🙂",
  "\u{1b}/needle",
  "\u{1b}b",
  "\u{1b}[A",
  "\u{1b}OB",
  "\u{1b}[1;5C",
  "\u{1b}[6~",
  "\u{1b}[97;5u",
  "\u{1b}[200~pasted\u{1b}[201~",
]

test "a terminal's answers aren't keys, wherever they're cut" {
  input = each(answers) + each(answers)
  for cut in 0..input.size {
    var scanner = Scanner.new()
    expect not scanner.finds_key(input.bytes[..cut])
    expect not scanner.finds_key(input.bytes[cut..])
  }
}

test "nor are answers with 8-bit controls" {
  var scanner = Scanner.new()
  expect not scanner.finds_key([0x9b, '1', ';', '1', 'R', 0x90, 'o', 'k', 0x9c])

  scanner = Scanner.new()
  expect not scanner.finds_key("\u{90}1$r0m\u{9c}\u{9d}11;rgb:0/0/0\u{9c}")
}

test "any byte by itself is a key, but for Escape, Ctrl-Q, Ctrl-S and bytes that may be controls" {
  for byte in 0..=255 {
    var scanner = Scanner.new()
    expect scanner.finds_key([u8(byte)]) == (byte is not 27 | 17 | 19 | 0x80..=0xbf | 0xc2)
  }
}

test "End, Home, Shift-Tab and the function keys are keys" {
  var scanner = Scanner.new()
  expect scanner.finds_key("\u{1b}[{each("E", "F", "H", "Z", "1;2P", "1;2Q", "1;2S")}")
}

test "a key is found after any answer or key" {
  var scanner = Scanner.new()
  _ = scanner.finds_key(each(answers + keystrokes))
  expect scanner.finds_key(each(keystrokes))
}

test "vim's commands after an Escape are typing, together or one by one" {
  command = each("P", "X", "^", "_", "]")
  rest = each("jjjdd", "j", "ifoo\u{1b}", "x\r")
  var scanner = Scanner.new()
  expect scanner.finds_key("\u{1b}{command}{rest}")

  scanner = Scanner.new()
  _ = scanner.finds_key("\u{1b}")
  _ = scanner.finds_key(command)
  for key in "jjjdd".bytes { expect scanner.finds_key([key]) }
}

test "so is a command with a count, or a line of ex" {
  var scanner = Scanner.new()
  expect scanner.finds_key("\u{1b}P{each("3j", ":w\r")}")
}

test "an answer of an unknown kind isn't a key if it comes whole" {
  var scanner = Scanner.new()
  expect not scanner.finds_key(
    "\u{1b}{each("P", "X", "^", "_", "]")}jjjdd{each("\u{1b}\\", "\u{7}")}"
  )
}

test "keys that look like the start of an answer hide typing only until a pause or Enter" {
  var scanner = Scanner.new()
  expect not scanner.finds_key("\u{1b}P")
  expect scanner.finds_key("a", waited: 3s)
  expect scanner.finds_key("\u{1b}P\ra")
  expect not scanner.finds_key("\u{1b}P$a")
  expect scanner.finds_key("a", waited: 3s)
  expect scanner.finds_key("\u{1b}P$\ra")
}
