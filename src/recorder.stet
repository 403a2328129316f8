// Notes one kind of activity in one window. It's never given what was typed or shown.
import exec
import net
import ./foreground
import ./journal
import ./notes { Activity, Note }

pub type Recorder {
  home: Path,
  pub readonly activity: Activity,
  last_slot: Moment? = none,
  is_failing: Bool = false,
}

pub fn Recorder.new(home: Path, activity: Activity) -> Recorder { Recorder { home, activity } }

// Notes that the activity is happening now. A full disk mustn't take her terminal away, so this
// only warns, once each time that the notes start to fail.
pub fn Recorder.note(edit self, pty: net.ConnId) {
  claim @home == old @home and @activity == old @activity
  claim before journal.append(home, note) { home == old @home and note.activity == old @activity }

  // Only a slot that this window has just noted is passed over, and a note is of the present slot.
  claim any Clock.now() returned now {
    journal.append called or old @last_slot == (old @activity).slot_at(now)
  }

  claim before journal.append(_, note) {
    last Clock.now returned now and note.at == (old @activity).slot_at(now)
  }

  // The only text in a note is a folder that Linux reported.
  claim before journal.append(_, note) {
    note.folder is none or last foreground.folder_of_job returned note.folder
  }

  slot = @activity.slot_at(Clock.now())
  if @last_slot == slot { return }
  @last_slot = slot

  folder = if Exec.foreground(pty) is :ok(group) and group > 0 {
    foreground.folder_of_job(group)
  } else {
    none
  }

  journal.append(@home, Note { at: slot, activity: @activity, folder }) catch e {
    if not @is_failing {
      _ = Stderr.write("\r\nhours: {@activity.name} isn't being noted: {e}\r\n")
    }

    @is_failing = true
    return
  }

  @is_failing = false
}
