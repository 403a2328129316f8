stet 55 sha384:26ddffcae810c9e652173bd82c143449b901fbec22662ef3d37be99e9c436ea6b13803723d2f2c6d0cbd96cded67af8a

// All that this program may access. If its code needs more, stet check says what to add.
limits src/main.stet
  may read anything
  may edit $HOME/.local/share/hours, $XDG_DATA_HOME/hours
  may run anything
  only src/relay may use exec.any_program
  only src/foreground may use Path.any_links
  // The one module that sees keys and screens can't touch a file, or make a note of its own.
  only src/relay may use Stdin, network.io
  only src/main, src/store, src/journal, src/foreground may use files
  only src/main may use src/store.stet
  only src/recorder may use src/journal.append
  only src/relay may use src/recorder.stet
