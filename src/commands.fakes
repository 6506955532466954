// A test that calls the commands directly gets these by `with commands`.
import system { FakeDisk, FakeStdout }
import unix { FakeProcess, FakeStderr, FileInfo }

with Fs, Disk, FileInfo, FileControl = FakeDisk.new(),
  Process = FakeProcess.new(),
  Stdout, Console = FakeStdout.new(),
  Stderr = FakeStderr.new()
