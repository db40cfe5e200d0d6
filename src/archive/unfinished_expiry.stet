// An expiry is unfinished from when its record is durable until its file is removed. A kill or a
// failed removal can leave it so, and it's then finished with no second record.
part of archive

pub type UnfinishedExpiry {
  // Once a line follows the record, only the marker `expiring` tells a file that was never removed
  // from one that was restored. This is true even if the disk refused that marker.
  is_marked: Bool = false,
  recorded: Expiry? = none,  // the file to remove, once it's known
}

// Works out whether an earlier run may have left one. A start asks even without --keep, since its
// lines will hide the log's ending.
pub fn UnfinishedExpiry.at_start(
  folder: LogFolder,
  traces: Traces,
  ending: Ending,
) -> UnfinishedExpiry {
  var unfinished = UnfinishedExpiry { is_marked: traces.has_expiring }

  // Nothing is written between an expiry's record and the removal, so a kill there leaves it last.
  if ending.last_line is :expiry(file) and folder.may_have_sealed(file.number) {
    unfinished.mark(folder)
  }

  unfinished
}

// Finds the file that an earlier run left behind, given the log's newest expiry record.
fn UnfinishedExpiry.find_file(edit self, folder: LogFolder, newest: Expired, readings: Readings) {
  if not @is_marked or not readings.agree_with(newest) { return }

  // The kill may have come before the record's sync.
  io.sync(folder.log_path())
  @recorded = Expiry { file: newest, stat: readings.sealed[newest.number].stat }
}

fn UnfinishedExpiry.finish(edit self, folder: LogFolder, edit readings: Readings) {
  if @recorded is some(expiry) {
    remove_if_as_recorded(expiry, folder, edit readings) catch e {
      @mark(folder)
      fail e
    }
  }

  @recorded = none
  if @is_marked {
    folder.clear_expiring() catch _ { return }
    @is_marked = false
  }
}

// If the disk refuses the marker, the log still mustn't be held up.
fn UnfinishedExpiry.mark(edit self, folder: LogFolder) {
  @is_marked = true
  folder.mark_expiring() catch _ {}
}

fn remove_if_as_recorded(expiry: Expiry, folder: LogFolder, edit readings: Readings) {
  number = expiry.file.number

  // An operator may have put another file in its place, or other lines in it.
  if folder.stat_sealed(number) is some(found) and found != expiry.stat {
    if not found.is_same_file(expiry.stat) { return }
    readings.read_sealed(folder, number)
    if not readings.agree_with(expiry.file) { return }
  }

  io.remove(folder.sealed_path(number))
}
