// The file that holds the save, and the lock that keeps other copies of the program off it.
//
// During play, each call on files goes inside `cores.without_blocking`, or a disk that has stopped
// answering would freeze the screen too.
import cores
import crc
import file_changes { Snapshot }
import file_details
import io
import system
import ./app { App }
import ./save { Save }

// A copy whose terminal was just closed may still be saving.
const lock_wait = 500ms

pub data Place { folder: Path, file: Path }

// Why the save can't be read or written, in words for the player.
pub data Trouble { message: Text }

pub type SaveFile {
  // This is none if there's no home folder to keep a save in.
  place: Place?,
  lock: io.Lock? = none,
  // The checksum of what this copy last left in the file, or resumed from. There's more than one
  // only while it couldn't find out whether a failed write landed.
  own: Set<u64> = Set(),
}

fn checksum(contents: [u8]) -> u64 { crc.crc64(0, contents) }

// Takes the save for this copy of the program, and returns it with the game that it holds, if any.
pub fn open(take place: Place?) -> (SaveFile, App?) {
  claim never uses files except [take_lock, read]

  // A save that can't be resumed is never taken for this copy's own.
  claim if succeeds {
    every sum in result.0.own {
      any resumed(contents) returned some(_) { sum == checksum(contents) }
    }
  }

  found = place else return (SaveFile { place }, none)

  // Where no lock can be made, no save can be written. Play goes on, and each write tries again.
  lock: io.Lock? = take_lock(found) catch e {
    if e.reason is :busy {
      fail Trouble { message: "another copy is playing on {found.file}" }
    }

    none
  }

  snapshot = read(found.file) catch e {
    fail Trouble { message: "the save is unreadable: {e.unquoted()}" }
  }

  seen = snapshot.bytes else []
  if seen.is_empty() { return (SaveFile { place, lock }, none) }

  app = resumed(seen) else fail Trouble { message: "the save is damaged: {found.file}" }
  (SaveFile { place, lock, own: Set.of([checksum(seen)]) }, app)
}

fn resumed(contents: [u8]) -> App? { App.resume(try save.decode(contents)) }

// The lock is a file of its own, since each write puts a new file at the save's name. It's beside
// the save itself, so that a link to the save leads to the same lock.
fn take_lock(place: Place) -> io.Lock {
  // Check first, so that no lock is left beside something that can't be a save, such as /dev/null.
  if io.stat(place.file) is some(stat) { check_is_file(place.file, stat) }
  io.make_folders(place.folder)
  io.lock(lock_path(place), lock_wait)
}

fn lock_path(place: Place) -> Path { "{file_details.resolve_link(place.file)}.lock" }

// A lock whose file has been removed or replaced, as with its folder, keeps nobody off.
fn is_in_place(lock: io.Lock, place: Place) -> Bool {
  claim never uses files except [files.read]

  {
    file_details.metadata(lock_path(place), follow: true) is some(found)
      and found.is_same_file(file_details.metadata_of(lock.file))
  } catch _ {
    false
  }
}

fn read(path: Path) -> Snapshot {
  stat = io.stat(path) else return Snapshot { bytes: none }
  check_is_file(path, stat)
  file_changes.snapshot(path)
}

// Fails for a folder, and for a pipe or a device, whose reading might never end.
fn check_is_file(path: Path, stat: system.Stat) {
  if stat.kind is :folder { fail io.error(path, :is_folder) }
  if stat.kind is not :file { fail io.error(path, :not_file) }
}

// Returns false if the save has been removed, emptied or changed, or can't be read.
pub fn SaveFile.is_as_left(self) -> Bool {
  claim never uses files except [read]

  place = @place else return false
  checksum_of_file(place) is some(found) and @own.has(found)
}

// Returns none if the file can't be read. A missing one counts as empty.
fn checksum_of_file(place: Place) -> u64? {
  snapshot = cores.without_blocking(() => read(place.file)) catch _ { return none }
  checksum(snapshot.bytes else [])
}

// Replaces the whole file, or else leaves it as it was.
pub fn SaveFile.write(edit self, saved: Save) {
  claim never uses files except [is_in_place, take_lock, read, Snapshot.replace_if_unchanged]

  // Only an empty file, or what this copy last left there, is ever replaced.
  claim before Snapshot.replace_if_unchanged(snapshot, _, _, _) {
    if snapshot.bytes is some(found) { found.is_empty() or (old @own).has(checksum(found)) }
  }

  // Once a write has worked, any earlier save is someone else's change.
  spec written = checksum(save.encode(saved))
  claim if succeeds {
    every sum: u64 { @own.has(sum) == (sum == written) }
  }

  claim every sum in @own { sum == written or (old @own).has(sum) }

  place = @place else fail Trouble { message: "neither XDG_STATE_HOME nor HOME is set" }
  {
    @keep_lock(place)
    snapshot = @read_own(place)
    @replace(place, snapshot, save.encode(saved))
  } catch e {
    reason = match e {
      io.Error(error) => "{error.reason}"
      cores.Interrupted(_) => "the disk didn't answer in time"
    }

    fail Trouble { message: "{place.file}: {reason}" }
  }
}

// Takes the lock again, and makes its folder, unless this copy still holds it.
fn SaveFile.keep_lock(edit self, place: Place) {
  if @lock is some(lock) and cores.without_blocking(() => is_in_place(lock, place)) { return }

  // If the old lock is in place after all, it would keep this copy from taking the new one.
  @lock = none
  @lock = cores.without_blocking(() => take_lock(place))
}

// Reads the file, and fails if it holds something that this copy didn't leave there.
fn SaveFile.read_own(self, place: Place) -> Snapshot {
  snapshot = cores.without_blocking(() => read(place.file))
  if snapshot.bytes is some(found) and not found.is_empty() and not @own.has(checksum(found)) {
    fail io.error(place.file, :changed)
  }

  snapshot
}

// Puts the contents in the snapshot's place, and notes what that leaves as this copy's own.
fn SaveFile.replace(edit self, place: Place, snapshot: Snapshot, contents: [u8]) {
  sum = checksum(contents)
  cores.without_blocking(() => snapshot.replace_if_unchanged(place.file, contents)) catch e {
    @note_failed_write(place, sum)
    fail e
  }

  @own = Set.of([sum])
}

// It may have landed all the same. Look now, before the earlier save can be put back.
fn SaveFile.note_failed_write(edit self, place: Place, sum: u64) {
  match checksum_of_file(place) {
    some(found) => if found == sum or @own.has(found) { @own = Set.of([found]) }
    none => { @own.add(sum) }
  }
}
