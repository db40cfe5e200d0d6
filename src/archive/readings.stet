// What has been read of the log's files, so that none is read again unless it changes.
part of archive

// What has been read of a file. It's only good while the file still has this Stat.
type Reading { stat: Stat, scan: Scan = Scan.new() }

type Readings {
  protected: Set<Text>,
  unsealed: Reading? = none,          // of messages.log, as a start found it
  sealed: Map<Int, Reading> = Map(),  // by number
}

const chunk_bytes = 64 << 10

// How many times a survey looks at files that keep changing.
const max_passes = 4

// Brings the readings up to date, and returns the sealed files' numbers in order. Reading can be
// slow, so it then looks again, in case an operator has been at work.
fn Readings.survey(edit self, folder: LogFolder) -> List<Int> {
  var passes = 0
  loop {
    passes += 1
    var numbers = List<Int>(), is_settled = true
    for number in folder.sealed_numbers() {
      found = folder.stat_sealed(number) else continue
      numbers.push(number)
      if @sealed.get(number) is some(reading) and reading.covers(found) { continue }
      if passes == max_passes { fail io.error(folder.sealed_path(number), :changed) }
      @read_sealed(folder, number)
      is_settled = false
    }

    if is_settled {
      present = Set.of(numbers)
      @sealed.retain((number, _) => present.has(number))
      return numbers
    }
  }
}

fn Readings.are_unchanged(self, folder: LogFolder, numbers: [Int]) -> Bool {
  numbers.all(number => folder.stat_sealed(number) == @sealed[number].stat)
}

// Whether the file that this record names was found to have the record's counts and times.
fn Readings.agree_with(self, record: Expired) -> Bool {
  @sealed.get(record.number) is some(reading) and reading.scan.contents.extent() == record.held
}

fn Readings.note_sealing(edit self, number: Int) {
  if @unsealed.take() is some(reading) { @sealed[number] = reading }
}

fn Readings.read_unsealed(edit self, folder: LogFolder) {
  (file, stat) = open_if_there(folder.log_path()) else return
  if @unsealed is none { @unsealed = Reading { stat } }
  if edit @unsealed is some(reading) { reading.catch_up(file, stat, @protected) }
}

fn Readings.read_sealed(edit self, folder: LogFolder, number: Int) {
  (file, stat) = open_if_there(folder.sealed_path(number)) else return
  @sealed.get_or_insert(number, Reading { stat }).catch_up(file, stat, @protected)
}

fn open_if_there(path: Path) -> (io.File, Stat)? {
  file = io.open(path) catch io.Error { reason: :missing, .. } { return none }
  stat = file.stat()
  (file, stat)
}

fn Reading.covers(self, file: Stat) -> Bool { @stat == file and @scan.bytes == file.size }

// It goes on from where it last failed, so a fault deep in a large file doesn't slow every retry.
fn Reading.catch_up(edit self, file: io.File, stat: Stat, protected: Set<Text>) {
  if @stat != stat { self = Reading { stat } }
  while @scan.bytes < stat.size {
    chunk = file.read_exact(@scan.bytes, min(stat.size - @scan.bytes, chunk_bytes)) else return
    @scan.add(chunk, protected)
  }
}
