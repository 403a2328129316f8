// All that's ever kept about a terminal: when something happened, and in which folder.
import json { Json }

// A window notes an activity at most once in each slot of this many seconds, and gives only the
// slot's start. So the notes show neither the rhythm nor the number of keystrokes.
pub table Activity | slot_seconds: Int {
  typing           | 5
  output           | 60
}

pub fn Activity.slot_at(self, now: Moment) -> Moment {
  claim 0s <= now - result < 1s * @slot_seconds

  // Nothing finer than 5 seconds is kept.
  claim (result - Moment.epoch()).micros() % 5_000_000 == 0

  // So a note is in the minute in which it was made.
  claim result.seconds().floor_div(60) == now.seconds().floor_div(60)

  Moment.from_seconds(now.seconds().floor_div(@slot_seconds) * @slot_seconds)
}

// `folder` is the foreground job's, or none if that couldn't be told.
pub data Note { at: Moment, activity: Activity, folder: Text? }

pub Note is Json { is_saved = true }
