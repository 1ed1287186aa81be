import system { FakeDisk }
import ./level

with Fs, Disk, FileInfo, FileControl = FakeDisk.new()

fn place() -> Place { Place { folder: "state", file: "state/save" } }

fn on_level(number: level.Number) -> Save { App.new(level.generate(number)).saved() }

fn saved_level() -> Int? { save.decode(try Fs.files.get("state/save"))?.current }

test "a missing or empty save starts afresh, and what's written is resumed" {
  if each(true, false) {
    io.make_folders("state")
    io.save("state/save", "")
  }

  var (file, app) = open(place())
  expect app is none
  file.write(on_level(3))
  _ = take file
  expect open(place()).1?.progress.game.level.number == 3
}

test "a second copy is refused, even through a link, until the first has ended" {
  var (first, _) = open(place())
  first.write(on_level(3))
  file_details.make_symlink("state/save", "link")
  expect open(place()) fails Trouble { message: "another copy is playing on state/save" }
  expect open(Place { folder: ".", file: "link" }) fails Trouble {
    message: "another copy is playing on link",
  }

  _ = take first
  expect open(place()).1 is not none
}

test "a save that's a folder, or may not be read, is unreadable" {
  io.make_folders("state/save")
  expect open(place()) fails e and e.message.contains("unreadable: state/save: it's a folder")
  expect not io.exists("state/save.lock")
  io.remove("state/save")
  io.save("state/save", save.encode(on_level(3)))
  Fs.denied = ["state/save"]
  expect open(place()) fails e and e.message.contains("unreadable: state/save")
}

test "what something else puts there during play is left as it is" {
  var (file, _) = open(place())
  file.write(on_level(3))
  other = each(copy "hello".bytes, save.encode(on_level(5)))
  io.save("state/save", other)
  expect file.write(on_level(4)) fails Trouble { .. }
  expect io.read("state/save") == other

  io.remove("state/save")
  file.write(on_level(4))
  expect saved_level() == 4
}

test "a write that fails at any step doesn't stop the next" {
  var (file, _) = open(place())
  file.write(on_level(3))
  for number in [4, 5] {
    Fs.failing_changes = [Fs.changes_tried + each(0..6)]
    file.write(on_level(number)) catch _ {}
  }

  Fs.failing_changes = []
  file.write(on_level(6))
  expect saved_level() == 6
}

test "whichever step of a write fails, only what it left in the file is the game's own" {
  var (file, _) = open(place())
  file.write(on_level(3))
  Fs.failing_changes = [Fs.changes_tried + each(0..7)]
  file.write(on_level(4)) catch _ {}
  Fs.failing_changes = []

  (left, put_back) = (saved_level(), each<level.Number>(3, 4))
  io.save("state/save", save.encode(on_level(put_back)))
  file.write(on_level(5)) catch _ {}
  expect saved_level() == if put_back == left { 5 } else { put_back }
}

test "a failed write is still the game's own if the file couldn't be read back" {
  var (file, _) = open(place())
  file.write(on_level(3))
  Fs.failing_calls = [each(0..60)] + List.filled(60, 0)
  file.write(on_level(4)) catch _ {}
  Fs.failing_calls = []
  file.write(on_level(5))
  expect saved_level() == 5
}

test "a copy that started without the lock never overwrites another's play" {
  io.save("state", "a file is in the folder's way")
  var (late, _) = open(place())
  expect late.write(on_level(3)) fails Trouble { .. }

  io.remove("state")
  var (other, _) = open(place())
  expect late.write(on_level(3)) fails Trouble { .. }
  has_played = each(true, false)
  if has_played { other.write(on_level(5)) }
  _ = take other
  late.write(on_level(3)) catch _ {}
  expect saved_level() == if has_played { 5 } else { 3 }
}

test "with no home, play begins but nothing can be written" {
  var (file, _) = open(none)
  expect file.write(on_level(1)) fails e and e.message.contains("HOME")
}

test "a save whose folder goes away and comes back is written again" {
  var (file, _) = open(place())
  file.write(on_level(3))
  Fs.failing_changes = [Fs.changes_tried + each(0..7)]
  file.write(on_level(4)) catch _ {}
  Fs.failing_changes = []

  io.rename("state", "away")
  io.save("state", "a file is in the folder's way")
  expect file.write(on_level(5)) fails Trouble { .. }
  io.remove("state")
  io.rename("away", "state")
  file.write(on_level(6))
  expect saved_level() == 6
}
