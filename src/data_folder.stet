// Opens the registry in a data folder, or creates one. Each looks at the files first, since `wal`
// begins a new log wherever it finds none, and `wal.read` doesn't tell that case from an empty log.
import error
import io
import server/config
import server/wal

const journal_name = "journal"

fn journal_file(folder: Path, suffix: Str) -> Path { "{folder}/{journal_name}.{suffix}" }

type Contents =
  | no_registry  // Opening the journal would begin a new one.
  | journal      // It may be damaged or in use, which opening it will find.
  | locked       // There's no journal to read, but another process has its files open.

// `wal` begins a journal by writing this to journal.0. A test checks that the two agree.
const first_line = "\n2184213496 1 \n"
const max_blank_size = 16

// Returns whether a file has no more than an interrupted write of the first line leaves, which is
// some of its bytes, and zeros.
fn is_blank(file: [u8]) -> Bool {
  claim if file.is_empty() { result }
  claim if result { file.size <= max_blank_size }

  if file.size > max_blank_size { return false }
  for at, byte in file {
    if byte != 0 and first_line.get(at) != byte { return false }
  }

  true
}

// Returns whether a journal was begun, given how its two files start.
fn is_begun(first: [u8], second: [u8]) -> Bool {
  // **Rule 9.** Files that have been emptied are never taken for a journal.
  claim if first.is_empty() and second.is_empty() { not result }

  // **Rule 10.** A file with room for a record is always taken for one. A record's line is longer.
  claim if first.size > 16 or second.size > 16 { result }

  first.starts_with(first_line) or not is_blank(first) or not is_blank(second)
}

data Glimpse { start: List<u8> = [], is_locked: Bool = false }

// Reads enough of a file to tell whether it's blank. A missing file counts as an empty one.
fn glimpse(path: Path) -> Glimpse {
  file = io.open(path) catch io.Error { reason: :missing, .. } { return Glimpse {} }
  if file.stat().kind is not :file { fail io.error(path, :not_file) }  // Reading a pipe could hang.

  var start = List.filled(max_blank_size + 1, u8(0))
  size = file.read_at(0, edit start)
  start.truncate(size)
  match Disk.is_locked(file.into_handle(), 0, 1) {
    :locked => Glimpse { start, is_locked: true }
    :unlocked => Glimpse { start }
    :failed(reason) => fail io.error(path, reason)
  }
}

fn inspect(folder: Path) -> Contents {
  claim never uses files except [files.read]

  // The answer comes from the two files, and a folder that's in use never counts as vacant.
  claim if succeeds {
    any glimpse(a) returned first {
      any glimpse(b) returned second {
        a == journal_file(folder, "0")
          and b == journal_file(folder, "1")
          and (result is :journal) == is_begun(first.start, second.start)
          and if result is :no_registry { not first.is_locked and not second.is_locked }
      }
    }
  }

  first = glimpse(journal_file(folder, "0"))
  second = glimpse(journal_file(folder, "1"))
  if is_begun(first.start, second.start) { return :journal }
  if first.is_locked or second.is_locked { :locked } else { :no_registry }
}

// Opens the registry's journal and replays it, as `wal.open` does, but never begins a new one.
pub fn open_journal(folder: Path, replay: fn([u8]) -> Bool) -> wal.Writer {
  // **Rule 9.** Nothing is created or changed, unless a journal has just been found there.
  claim never uses files except [files.read, wal.open_existing]
  claim before wal.open_existing(opened, _, _) {
    last inspect(seen) returned :journal and seen == opened
  }

  match inspect(folder) {
    :journal => wal.open_existing(folder, journal_name, replay)
    :locked => fail in_use(3, folder)
    :no_registry => fail config.exit_error(
      5,
      "there's no registry in {folder}. Check the path, or run --init if you really want a new one",
    )
  }
}

// Creates an empty registry, and returns once it's on disk.
pub fn create_registry(folder: Path) {
  // **Rule 10.** No file is written or removed, unless the folder has been locked, and then found
  // to hold no registry.
  claim never uses files except [files.read, io.make_folders, io.lock, io.remove, wal.open_blocking]
  claim before inspect(_) { io.lock returned _ }
  claim before io.remove(removed, _) {
    inspect(folder) returned :no_registry and removed == journal_file(folder, "end")
  }

  claim before wal.open_blocking(opened, _, _) {
    inspect(folder) returned :no_registry and opened == folder
  }

  claim if succeeds { wal.open_blocking returned _ }

  io.make_folders(folder)

  // This keeps another `--init` from creating a registry between the look and the write.
  _lock = io.lock("{folder}/", 0s) catch io.Error { reason: :busy, .. } { fail in_use(5, folder) }
  match inspect(folder) {
    :no_registry => {}
    :journal => fail config.exit_error(5, "{folder} already has a journal, so nothing was changed")
    :locked => fail in_use(5, folder)
  }

  // A lost journal's note of its length would make the new one look cut short. `wal` removes that
  // note too, but not if reading it fails.
  io.remove(journal_file(folder, "end")) catch io.Error { reason: :missing, .. } {}

  // A new journal has no records. If one has appeared after all, refusing it leaves it as it is.
  _ = wal.open_blocking(folder, journal_name, _ => false) catch e {
    if e.cause is not :busy | :damaged | :setting { fail e }
    fail config.exit_error(5, "can't create a registry in {folder}: {e.detail()}")
  }
}

fn in_use(exit_code: u8, folder: Path) -> error.Error {
  config.exit_error(exit_code, "another process is using {folder}, so nothing was changed")
}
