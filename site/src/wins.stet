// The wins in the browser's storage. Other files can read them and add to them, and nothing more.
// No claim can name the library's `remove`, so keep this file small enough to read at a glance.
import storage
import ./records { Records, Win }

live saved = storage.records<Win>("wins")

// Earlier releases saved their records here. They still count, but nothing is added to them.
live earlier = storage.slot("records", Records())

pub live records = @earlier.value.with_wins(@saved.all.values())

pub live has_failed = @saved.has_failed

var latest: Win? = none

pub fn save(win: Win) {
  @latest = win
  @saved.set(win.key(), win)
}

// Any save takes with it all that have failed.
pub fn try_again() {
  if @latest is some(win) { @saved.set(win.key(), win) }
}
