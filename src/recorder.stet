// Notes one kind of activity in one window. It's never given what was typed or shown.
import exec
import net
import ./backlog
import ./foreground
import ./notes { Activity, Note }

pub unique type Recorder { pub readonly activity: Activity, last_slot: Moment? = none }

pub fn Recorder.new(activity: Activity) -> Recorder { Recorder { activity } }

// Notes that the activity is happening now.
pub fn Recorder.note(edit self, pty: net.ConnId) {
  claim @activity == old @activity
  claim before backlog.add(note) { note.activity == old @activity }

  // Only a slot that this window has just noted is passed over, and a note is of the present slot.
  claim any Clock.now() returned now {
    backlog.add called or old @last_slot == (old @activity).slot_at(now)
  }

  claim before backlog.add(note) {
    last Clock.now returned now and note.at == (old @activity).slot_at(now)
  }

  // The only text in a note is a folder that Linux reported.
  claim before backlog.add(note) {
    note.folder is none or last foreground.folder_of_job returned note.folder
  }

  slot = @activity.slot_at(Clock.now())
  if @last_slot == slot { return }
  @last_slot = slot

  folder = if Exec.foreground(pty) is :ok(group) and group > 0 {
    foreground.folder_of_job(group)
  } else {
    none
  }

  backlog.add(Note { at: slot, activity: @activity, folder })
}
