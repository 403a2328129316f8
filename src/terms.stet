// The terms on which a day is drafted. `draft`, `report` and `close` all take them as options.
import cli
import ./rounding { Unit }
import ./verdicts { ReadingLimit }

pub data Terms {
  pause: ReadingLimit = 5,  // the longest pause that counts as reading
  unit: Unit = 6,           // the billing unit
}

pub Terms is cli.Cli { pause as "--pause MINUTES", unit as "--round MINUTES" }
