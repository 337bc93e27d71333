// The wins in the browser's storage. Other files can read them and add to them, and nothing more.
// No claim can name the library's `remove`, so keep this file small enough to read at a glance.
import storage
import ./records { Records, Win }

live saved = storage.records<Win>("wins")

// Earlier releases saved their records here. They still count, but nothing is added to them.
live earlier = storage.slot("records", Records())

pub live tally = @earlier.value.with_wins(@saved.all.values())

pub fn save(win: Win) { @saved.set(win.key(), win) }
