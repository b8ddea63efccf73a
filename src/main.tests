// The tests that run the whole command are in command/, by subject.
import system { FakeDisk }
import server/scenarios

// Runs the scene on a simulated machine that has the real main installed.
pub fn on_machine(scene: fn()) { scenarios.run(main, autostart: false, scene) }

pub fn output_files() -> List<Str> { Output.all.map(output => output.file) }

test "a folder that's in use is refused, even before it has any file"
    with Fs, Disk, FileInfo, FileControl = FakeDisk.new() {
  _lock = reserve(io.Folder.open_or_create("out"))
  expect reserve(io.Folder.open_or_create("out")) fails io.Error { reason: :busy, .. }
}
