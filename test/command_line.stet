// Checks where the server keeps its journal, who can read it, and its exit codes when it can't
// start. A server runs throughout, so its port and its journal are in use.
import exec
import file_details
import io
import unix { ProcessControl }
import ./support/server { expect_exit_code, folder }

fn has_journal(data: Path) -> Bool { not io.read("{data}/journal.0").is_empty() }

fn expect_private(path: Path) {
  details = file_details.metadata(path, false) else panic("there's no {path}")
  if (details.mode & 0o077) != 0 { panic("other users have access to {path}") }
}

fn check_the_data_folder() {
  if not has_journal(folder) or io.exists("data") { panic("the journal isn't where --data says") }
  expect_private(folder)
  for name in io.list_names(folder) { expect_private("{folder}/{name}") }
}

fn try_bad_options() {
  expect_exit_code(2, [])
  expect_exit_code(2, ["--listen", "nowhere"])
  expect_exit_code(2, ["--listen", server.address(), "--unknown"])
  expect_exit_code(2, ["--listen", server.address(), "--init"])
}

fn try_the_default_folder() {
  expect_exit_code(5, ["--listen", server.address()])
  expect_exit_code(5, ["--init", "--data", "{folder}"])
  if io.exists("data") { panic("a command that was refused made the data folder") }

  expect_exit_code(0, ["--init"])
  if not has_journal("data") { panic("the journal isn't in data by default") }
  expect_exit_code(1, ["--listen", server.address()])  // The port is in use.
}

fn try_a_journal_that_is_a_pipe() {
  io.make_folders("piped")
  file_details.make_pipe("piped/journal.0", 0o666)
  expect_exit_code(1, ["--listen", server.address(), "--data", "piped"])
  expect_exit_code(1, ["--init", "--data", "piped"])
}

// The files are emptied in place, so the server still has them open.
fn try_an_emptied_journal() {
  for half in 0..2 {
    var file = io.open_to_write("{folder}/journal.{half}")
    file.resize(0)
  }

  expect_exit_code(3, server.serving())
  expect_exit_code(5, ["--init", "--data", "{folder}"])
}

fn main() {
  // This would let other users read the files, unless the server sees to it.
  _ = ProcessControl.umask(0o022)
  server.init()
  child = server.start(time_limit: 30s)
  check_the_data_folder()
  try_bad_options()
  try_the_default_folder()
  try_a_journal_that_is_a_pipe()
  try_an_emptied_journal()
  _ = exec.stop(child, :kill, 10s)
}
