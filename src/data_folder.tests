import system { FakeDisk }

with Fs, Disk, FileInfo, FileControl = FakeDisk.new()

// Each of these files is on one side or the other of what `wal` takes for a blank one.
fn small_files() -> List<List<u8>?> {
  var files: List<List<u8>?> = [none]
  for size in [0, 1, 2, 14, 15] {
    files.push(copy first_line.bytes[..size])
    files.push(concat([first_line.bytes[..size], "x"]))
    files.push(concat([List.filled(size, u8(0)), first_line.bytes[size..], [0]]))
  }

  files.push(List.filled(17, u8(0)))
  files.push(copy "\n\n".bytes)
  files
}

fn first_file() -> List<u8> { Fs.files.get("reg/journal.0") else [] }

test "a folder holds no registry just when opening its journal would begin a new one" {
  for half in 0..2 {
    if each(small_files()) is some(file) { Fs.files["reg/journal.{half}"] = file }
  }

  contents = inspect("reg")
  found = first_file()
  _ = wal.open_blocking("reg", journal_name, _ => true) catch e {
    expect e.cause is :damaged and contents is :journal
    return
  }

  // These journals have no records, so only beginning one puts anything new in its first file.
  expect contents == if found.starts_with(first_file()) { :journal } else { :no_registry }
}
