import sim
import system { FakeDisk, FakeLog }
import tasks

with Fs, Disk, FileInfo, FileControl = FakeDisk.new(), Log = FakeLog.new()

fn updated(take file: Storage, text: Str) -> Storage {
  file.update(Frozen.of(Document(text)))
  file
}

test "a save that failed is tried again" {
  Fs.free_bytes = 0
  var file = updated(Storage.open("policy.txt"), "[a]")
  expect file.failure?.reason == :full

  Fs.free_bytes = 1 << 20
  file.retry()
  expect file.failure is none and io.read_text("policy.txt") == "[a]"
}

test "of two editors that save at once, one succeeds and the other is told" {
  io.save("policy.txt", "[old]")
  opened = Storage.open("policy.txt")
  files = tasks.map(["[a]", "[b]"], 2, text => updated(opened, text))
  winners = files.filter(file => file.failure is none).map(file => file.latest.text)
  expect winners == [io.read_text("policy.txt")]
  expect files.any(file => file.failure?.reason == :changed)
}

test "on a failing disk, a save is whole or is reported, and survives a power cut if it isn't" {
  io.save("policy.txt", "[old]")
  opened = Storage.open("policy.txt")
  file = simulate(() => updated(opened, "[new]"))
  Disk.restart(Sim.below(9))

  text = io.read_text("policy.txt")
  expect text == "[new]" or (text == "[old]" and file.failure is not none)
}

test "once the disk has recovered, a failed save isn't taken for someone else's change" {
  io.save("policy.txt", "[old]")
  opened = Storage.open("policy.txt")
  var file = simulate(() => updated(updated(opened, "[newer]"), "[newest]"))
  file.retry()
  expect file.failure is none and io.read_text("policy.txt") == "[newest]"
}

test "a save that replaced the file isn't taken for someone else's, even after a failed read" {
  io.save("policy.txt", "[old]")
  opened = Storage.open("policy.txt")
  faults = "error(Disk.close, 1, failed(other)), lost_request(Fs.read, 3)"
  var file = simulate(replay: faults, () => updated(updated(opened, "[newer]"), "[newest]"))
  file.retry()
  expect file.failure is none and io.read_text("policy.txt") == "[newest]"
}

test "someone else's change after a failed save isn't overwritten" {
  io.save("policy.txt", "[old]")
  opened = Storage.open("policy.txt")
  var file = simulate(() => updated(opened, "[new]"))
  io.save("policy.txt", "[theirs]")
  file = updated(file, "[newer]")
  expect file.failure?.reason == :changed and io.read_text("policy.txt") == "[theirs]"
}

test "someone else's change isn't overwritten, even if it's wording that once failed to save" {
  Fs.free_bytes = 0
  var file = updated(Storage.open("policy.txt"), "[a]")
  Fs.free_bytes = 1 << 20
  file = updated(file, "[b]")
  io.save("policy.txt", "[a]")
  file = updated(file, "[c]")
  expect file.failure?.reason == :changed and io.read_text("policy.txt") == "[a]"
}

test "a file that can't be read isn't taken for a new one" {
  io.save("policy.txt", "[old]")
  Fs.read.answer_next(:failed(each(:denied, :other)))
  expect Storage.open("policy.txt") fails io.Error { .. }
}
