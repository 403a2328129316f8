stet 55 sha384:26ddffcae810c9e652173bd82c143449b901fbec22662ef3d37be99e9c436ea6b13803723d2f2c6d0cbd96cded67af8a

// All that this program may access. If its code needs more, stet check says what to add.
limits src/main.stet
  may read anything
  may edit $HOME/.local/share/hours, $XDG_DATA_HOME/hours
  may run anything
  only src/foreground may use Path.any_links
  // The one module that sees keys and screens can't touch a file, choose where notes go, make a
  // note of its own or start a program.
  only src/streams may use Stdin, Net.read, Net.write, network.io
  only src/streams may use src/keys.stet
  only src/commands/calendar, src/commands/clients, src/store, src/journal, src/foreground may use files
  only src/main, src/commands/ may use src/commands/, src/store.stet
  only src/commands/running may use src/relay.stet
  only src/relay may use src/streams.stet, src/recorder.Recorder.new, src/backlog.saving_to
  only src/main may use src/leader.stet
  only src/relay may use src/jobs.stet, src/windows.stet
  only src/jobs, src/windows may use src/ioctls.stet
  only src/commands/running, src/relay, src/jobs, src/leader may use src/starting.stet
  only src/jobs, src/starting, src/ioctls may use exec.any_program, Exec.spawn, Exec.inherited
  only src/windows, src/leader may use Exec.standard_stream
  only src/streams may use src/recorder.Recorder.note
  only src/recorder may use src/backlog.add, src/foreground.folder_of_job
  only src/recorder, src/leader may use src/foreground.stet
  only src/backlog may use src/journal.append
  only src/commands/drafting, src/commands/warnings may use src/journal.read_between
  only src/main, src/commands/, src/store, src/starting, src/backlog may use Log
