import system { FakeDisk }

with Fs, Disk, FileInfo, FileControl = FakeDisk.new()

fn launch(name: Str) {
  _ = update("book", (edit book) => book.launch(name, 1, none, "km"))
}

test "a save that fails once the new file is in place doesn't say that nothing was saved" {
  launch("Ant")

  // The file's own sync works, and then its folder's fails.
  Disk.syncs_before_failure = 1
  launch("Bee") catch refusal {
    expect load("book").voyages.size == 2
    expect refusal.reason.contains("may have been saved")
    return
  }

  panic("the failure went unreported")
}

test "however the disk fails, what's said of a save is true" {
  if each(false, true) { launch("Ant") }

  var refusal: Refusal? = none
  simulate(() => launch("Bee") catch e { refusal = e })

  is_saved = load("book").find("Bee") is not none
  if refusal is some(told) {
    expect not is_saved or told.reason.contains("may have been saved")
  } else {
    expect is_saved
  }
}

test "a save that never reached the file is plainly refused" {
  launch("Ant")
  Fs.free_bytes = 0
  launch("Bee") catch refusal {
    expect refusal.reason.starts_with("The logbook can't be saved")
    return
  }

  panic("the failure went unreported")
}
