// Notes wait here to be saved, so that a disk that hangs holds up neither keys nor output.
import cores
import tasks
import ./journal
import ./notes { Activity, Note }

// How long a window that's closing waits for its last notes to be saved.
const patience = 2s

const changed = tasks.Notify.new()

// This needs no limit, since a window makes at most 13 notes a minute.
type Unsaved { notes: Deque<Note> = Deque() }

shared port Backlog = Unsaved { push, oldest, drop_oldest }
default Backlog = Unsaved {}

fn Unsaved.push(edit self, take note: Note) {
  // However many are waiting, the note joins them as it was made, and none of them changes.
  claim @notes.into_list() == (old @notes).into_list() + [note]

  @notes.push_back(note)
  changed.wake_all()
}

fn Unsaved.oldest(self) -> Note? {
  claim result == @notes.into_list().first()

  @notes.first()
}

fn Unsaved.drop_oldest(edit self) {
  claim @notes.into_list() == (old @notes).into_list().last_items(max((old @notes).size - 1, 0))

  _ = @notes.pop_front()
  changed.wake_all()
}

pub fn add(note: Note) {
  claim Backlog.push.calls.size == 1
  claim before Backlog.push(pushed) { pushed == note }

  Backlog.push(note)
}

// Runs `window`, and meanwhile saves the notes that it adds.
pub fn saving_to<R: Owned>(home: Path, window: fn() -> R) -> R {
  tasks.cancel_when(
    () => {
      outcome = window()
      catch_up(patience)
      outcome
    },
    () => save_each(home),
  )
}

// Waits for the notes so far to be saved, and warns if that takes too long.
pub fn catch_up(limit: Duration) {
  if not changed.wait_until(limit, () => Backlog.oldest() is none) {
    warn("the disk isn't answering, so the latest notes may not be saved")
  }
}

// A full disk mustn't take her terminal away, so this only warns, once each time that an activity's
// notes start to fail. Returns when it's canceled.
fn save_each(home: Path) {
  claim before journal.append(folder, note) {
    folder == home and last Backlog.oldest returned some(oldest) and note == oldest
  }

  // Each note is tried once, and only dropped after that.
  claim before journal.append(_, _) { journal.append.calls.size == Backlog.drop_oldest.calls.size }
  claim before Backlog.drop_oldest() {
    journal.append.calls.size == Backlog.drop_oldest.calls.size + 1
  }

  // If one is dropped unsaved, this window has had a warning.
  claim before Backlog.drop_oldest() { last journal.append returned _ or warn called }

  var failing = Set<Activity>()
  while changed.wait_until(forever, () => Backlog.oldest() is not none) {
    invariant failing.is_empty() or warn called

    note = Backlog.oldest() else panic("only this task drops notes")
    {
      cores.without_blocking(() => journal.append(home, note))
      _ = failing.swap_remove(note.activity)
    } catch e {
      if tasks.is_canceled() { return }
      if failing.add(note.activity) { warn("{note.activity.name} isn't being noted: {e}") }
    }

    Backlog.drop_oldest()
  }
}

fn warn(message: Str) { _ = Stderr.write("\r\nhours: {message}\r\n") }
