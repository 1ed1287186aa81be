// These tests start the real main again and again on a simulated machine, which keeps its disk.
import codec
import file_details
import io
import extra/tui
import server/scenarios {
  HostProcess, becomes_true, consistently, main_host, power_loss, read_file_bytes, remove_file,
  set_disk_fault, start_command, wait, write_file,
}
import ./app { App }
import ./level
import ./main
import ./save

with scenarios

const usual_save = "home/.local/state/tentbag/save"

fn at_home(scene: fn()) {
  scenarios.run(main.main, autostart: false, settings: ["HOME=home"], scene)
}

fn screen(player: HostProcess) -> Text {
  var pane = tui.Pane.new(80, 24, 0)
  _ = pane.push(player.terminal_output().bytes)
  pane.frame(0).text()
}

// Types the keys, and waits for the screen to show the text.
fn press(player: HostProcess, keys: Str, expected: Str) {
  player.type_text(keys)
  expect becomes_true(1s, () => screen(player).contains(expected))
}

fn begin(expected: Str, arguments: Str = "") -> HostProcess {
  player = start_command(arguments, has_terminal: true)
  press(player, "", expected)
  player
}

fn quit_after(player: HostProcess, keys: Str) {
  player.type_text("{keys}q")
  expect player.wait_for_exit(1s) == 0
}

// Starts the program, and expects it to exit with 1 and say this.
fn expect_refusal(message: Str) {
  player = start_command("", has_terminal: true)
  expect player.wait_for_exit(2s) == 1 and player.terminal_output().contains(message)
}

test "a start resumes with the hinge that was held, and undo goes back through it" {
  at_home(() => {
    quit_after(begin("Moves        0"), "d\t")

    second = begin("Moves        1\n")
    expect not screen(second).contains("Best")
    press(second, "d", "Packed in 2 moves, the same")
    expect screen(second).contains("Best         2\n")
    second.type_text("uu\x03")
    expect second.wait_for_exit(1s) == 130

    third = begin("Moves        0\n")
    expect screen(third).contains("Best         2\n") and screen(third).contains("╞═════●━●━━━━━┥")
  })
}

test "a kept attempt and its hinted mark outlast a quit on another level" {
  at_home(() => {
    quit_after(begin("Level 1"), "hdrn")

    player = begin("Level 2, the meadow")
    press(player, "p", "u brings your attempt back")
    expect screen(player).contains("Moves        0\n")
    press(player, "u", "Moves        1 hinted")
    press(player, "\td", "Packed in 2 moves with hints")
  })
}

test "a redone swing is saved, and an undone one isn't" {
  at_home(() => {
    first = begin("Moves        0")
    press(first, "dunpy", "There's nothing to redo.")
    expect screen(first).contains("Moves        0\n")
    quit_after(first, "dauuy")

    second = begin("Moves        1\n")
    press(second, "y", "There's nothing to redo.")
    press(second, "u", "Moves        0\n")
    press(second, "y", "Moves        1\n")
  })
}

test "--level opens a level as it was left, and the list has the saved ones" {
  at_home(() => {
    quit_after(begin("Level 1"), "d\td\rha")

    player = begin("Level 40", "--level 40")
    press(player, "l", "> 40 ")
    words = screen(player).words().list().join(" ")
    expect words.contains("with a best: 1 Unhinted and no longer than the known route: 1 ")
    expect words.contains(" 1 the backyard 2 2 - 2 the meadow 3 - 1 3 the orchard")
    quit_after(player, "")

    quit_after(begin("Level 40"), "")
    quit_after(begin("Moves        1 hinted", "--level 2"), "puud\t")
    press(begin("Moves        1\n", "--level 1"), "d", "Packed in 2 moves")
  })
}

test "--save comes before XDG_STATE_HOME, and that before HOME" {
  (arguments, path) = each(
    ("", usual_save),
    ("XDG_STATE_HOME=", usual_save),
    ("XDG_STATE_HOME=state", "state/tentbag/save"),
    ("XDG_STATE_HOME=state --save new/mine", "new/mine"),
  )
  at_home(() => {
    quit_after(begin("Level 1", arguments), "d")
    for other in [usual_save, "state/tentbag/save", "new/mine"] {
      expect (read_file_bytes(other) is not none) == (other == path)
    }
  })
}

test "a damaged save is named, and left byte for byte as it was" {
  at_home(() => {
    quit_after(begin("Level 1"), "d\td\rha")
    good = read_file_bytes(usual_save) else panic("nothing was saved")
    var altered = copy good
    altered[good.size / 2] ^= 1
    for damaged in [copy "hello".bytes, copy good[..good.size / 2], altered] {
      write_file(usual_save, damaged)
      expect_refusal("the save is damaged: {usual_save}")
      expect read_file_bytes(usual_save) == damaged
    }
  })
}

test "a second copy can't play on the same save, but can on another" {
  at_home(() => {
    press(begin("Level 1"), "d", "Moves        1")
    expect_refusal("another copy is playing on {usual_save}")
    quit_after(begin("Moves        0", "--save other"), "")
  })
}

test "a kill or a power cut loses no key that's two seconds old" {
  at_home(() => {
    first = begin("Level 1")
    press(first, "d", "Moves        1")
    wait(2s)
    if each(true, false) { first.signal(:kill) } else { power_loss() }
    _ = first.wait_for_exit(1s)
    press(begin("Moves        1"), "\td", "Packed in 2 moves")
  })
}

test "keys that never pause are saved too, even on a slow disk" {
  at_home(() => {
    player = begin("Level 1")
    set_disk_fault(:slow(300ms))
    for count in 1..=40 {
      player.type_text(if count % 2 == 1 { "d" } else { "a" })
      wait(100ms)
    }

    player.signal(:kill)
    _ = player.wait_for_exit(1s)
    set_disk_fault(:ok)
    expect saved_moves() >= 20
  })
}

fn saved_moves(path: Str = usual_save) -> Int {
  saved = save.decode(read_file_bytes(path) else panic("no save")) else panic("it's damaged")
  saved.levels[1].game.swings.size
}

test "closing the terminal, or a signal, straight after a key loses nothing" {
  at_home(() => {
    player = begin("Level 1")
    player.type_text("dad")
    wait(1ms)
    match each("hang up", "term", "end input") {
      "hang up" => player.signal(:hup)
      "term" => player.signal(:term)
      else => player.close_input()
    }

    expect player.wait_for_exit(1s) is not none and saved_moves() == 3
  })
}

test "whatever fails during play, the save opens, with the best that it had" {
  set_time_limit(120s)
  at_home(() => {
    quit_after(begin("Level 1"), "d\td")
    simulate(() => {
      player = start_command("", has_terminal: true)
      for keys in ["r", "d", "q"] {
        player.type_text(keys)
        wait(1s)
      }

      _ = player.wait_for_exit(1m)
    })

    expect screen(begin("Level 1")).contains("Best         2\n")
  })
}

test "while writes fail, play goes on and says so, and then all of it is saved" {
  at_home(() => {
    quit_after(begin("Level 1"), "")
    player = begin("Level 1")
    set_disk_fault(each(:full, :error), checks_next_run: false)
    press(player, "d", "Not saved")
    expect screen(player).contains("Moves        1")
    expect consistently(3s, () => screen(player).contains("Not saved"))

    set_disk_fault(:ok)
    press(player, "a", "Moves        2")
    expect becomes_true(1s, () => not screen(player).contains("Not saved"))
    expect saved_moves() == 2
    quit_after(player, "")
  })
}

test "quitting unsaved says why and exits with 1, and the old save stays" {
  at_home(() => {
    quit_after(begin("Level 1"), "d")
    player = begin("Level 1")
    set_disk_fault(:full)
    player.type_text("a{each("q", "\x03")}")
    expect player.wait_for_exit(1s) == 1
    expect player.terminal_output().contains("your game isn't saved: {usual_save}: ")
    expect saved_moves() == 1
  })
}

test "looking at a save changes nothing, so it needs no write" {
  at_home(() => {
    quit_after(begin("Level 1"), "d")
    set_disk_fault(:full, optional: true)
    quit_after(begin("Moves        1"), "ll")
  })
}

const on_games = "--save games/s"

// Starts with no save at games/s, packs level 1, and gives that a second to be written.
fn pack_it() -> HostProcess {
  player = begin("Moves        0", on_games)
  press(player, "d\td", "Best         2\n")
  wait(1s)
  player
}

fn games_save() -> List<u8> { read_file_bytes("games/s") else panic("there's no save") }

fn another_games_save() -> List<u8> {
  quit_after(begin("Level 5", "--save other --level 5"), "")
  read_file_bytes("other") else panic("there's no other save")
}

fn says_why_unsaved(player: HostProcess) -> Bool {
  player.terminal_output().contains("your game isn't saved: games/s: ")
}

test "quitting says so if the save was cut short or replaced, even with nothing done since" {
  at_home(() => {
    player = pack_it()
    changed = if each(true, false) { copy games_save()[..9] } else { another_games_save() }
    write_file("games/s", changed)
    player.type_text(each("q", "\x03"))
    expect player.wait_for_exit(1s) == 1 and says_why_unsaved(player)
    expect games_save() == changed
  })
}

test "leaving writes a removed or emptied save again, even with nothing done since" {
  at_home(() => {
    player = pack_it()
    if each(true, false) {
      remove_file("games/s")
      quit_after(player, "")
    } else {
      write_file("games/s", "")
      player.signal(:hup)
      expect player.wait_for_exit(1s) == 129
    }

    expect screen(begin("Packed in 2 moves", on_games)).contains("Best         2\n")
  })
}

test "a save that's replaced by an exact copy of itself hasn't changed" {
  at_home(() => {
    player = pack_it()
    exact = games_save()
    remove_file("games/s")
    write_file("games/s", exact)
    press(player, "n", "Level 2")
    expect consistently(1s, () => not is_warning(player))
    quit_after(player, "")
  })
}

test "a backup that's put back during play is left alone, until it's removed" {
  at_home(() => {
    quit_after(begin("Moves        0", on_games), "d")
    backup = games_save()
    player = begin("Moves        1", on_games)
    press(player, "\td", "Best         2\n")
    wait(1s)
    write_file("games/s", backup)
    press(player, "n", "Not saved")

    if each(true, false) {
      player.type_text("q")
      expect player.wait_for_exit(1s) == 1 and games_save() == backup
      expect not screen(begin("Moves        1\n", on_games)).contains("Best")
    } else {
      remove_file("games/s")
      expect becomes_true(1s, () => not is_warning(player))
      quit_after(player, "")
      expect_level_2_after_packing()
    }
  })
}

fn expect_level_2_after_packing() { press(begin("Level 2", on_games), "p", "Best         2\n") }

fn is_warning(player: HostProcess) -> Bool { screen(player).contains("Not saved") }

// Starts with no save at games/s, and then holds up every call on that folder.
fn begin_and_stall() -> HostProcess {
  player = begin("Moves        0", on_games)
  wait(1s)
  set_disk_fault(:stalled("games"))
  player
}

test "while the disk is held up, keys answer and every screen says Not saved" {
  at_home(() => {
    player = begin_and_stall()
    player.type_text("d\td")
    wait(3s)
    expect screen(player).contains("Packed in 2 moves") and is_warning(player)
    press(player, "l", "Levels with a best: 1")
    expect consistently(3s, () => is_warning(player))

    set_disk_fault(:ok)
    expect becomes_true(2s, () => not is_warning(player))
    quit_after(player, "")
    _ = begin("Best         2\n", on_games)
  })
}

test "q waits for a disk that's held up, and the screen says Not saved meanwhile" {
  at_home(() => {
    player = begin_and_stall()
    player.type_text("d\tdq")
    expect player.wait_for_exit(2100ms) is none and is_warning(player)
    player.type_text("u\x03")
    expect player.wait_for_exit(1m) is none and is_warning(player)

    set_disk_fault(:ok)
    expect player.wait_for_exit(1s) == 0
    _ = begin("Packed in 2 moves", on_games)
  })
}

test "a signal waits for a stalled disk, for longer if there was no warning, and then says why" {
  at_home(() => {
    player = begin_and_stall()
    press(player, "d", "Moves        1")
    (before_signal, limit) = each((0s, 14500ms), (3s, 4500ms))
    wait(before_signal)
    player.signal(:term)
    expect player.wait_for_exit(limit - 500ms) is none

    is_back_in_time = each(true, false)
    if is_back_in_time { set_disk_fault(:ok) }
    expect player.wait_for_exit(1s) == 143 and says_why_unsaved(player) != is_back_in_time
    set_disk_fault(:ok)
    _ = begin("Moves        {if is_back_in_time { 1 } else { 0 }}\n", on_games)
  })
}

test "a save that's touched while the last write waits for the disk is noticed too" {
  at_home(() => {
    player = begin("Moves        0", on_games)
    wait(1s)
    set_disk_fault(:slow(1s))
    player.type_text("d\tdq")

    // This is during the new file's sync, or else during its folder's.
    wait(each(500ms, 1500ms))
    put_there = each("", "hello")
    write_file("games/s", put_there)
    set_disk_fault(:ok)
    if put_there.is_empty() {
      expect player.wait_for_exit(3s) == 0 and saved_moves("games/s") == 2
    } else {
      expect player.wait_for_exit(3s) == 1 and games_save() == put_there.bytes
    }
  })
}

test "fast play on a healthy disk never says Not saved" {
  at_home(() => {
    player = begin("Moves        0", on_games)
    for count in 0..100 {
      player.type_text(if count % 2 == 0 { "d" } else { "u" })
      wait(50ms)
      expect not is_warning(player)
    }
  })
}

fn remove_games() {
  main_host().run_function(() => io.remove_tree("games") catch e { panic("{e}") })
}

fn expect_second_copy_refused() {
  second = start_command(on_games, has_terminal: true)
  expect second.wait_for_exit(2s) == 1
  expect second.terminal_output().contains("another copy is playing on games/s")
}

test "a removed folder is made again at the next change, and a second copy is kept off it" {
  at_home(() => {
    player = pack_it()
    remove_games()
    press(player, "n", "Level 2")
    expect consistently(2s, () => not is_warning(player)) and read_file_bytes("games/s") is not none
    expect_second_copy_refused()
    quit_after(player, "")
    expect_level_2_after_packing()
  })
}

test "while a file is in the folder's way, the game is Not saved and keeps trying" {
  at_home(() => {
    player = pack_it()
    remove_games()
    write_file("games", "in the way")
    press(player, "n", "Not saved")
    expect consistently(2s, () => is_warning(player))
      and read_file_bytes("games") == "in the way".bytes

    remove_file("games")
    expect becomes_true(2s, () => not is_warning(player))
    quit_after(player, "")
    expect_level_2_after_packing()
  })
}

test "a second copy that starts while the folder is gone keeps the save" {
  at_home(() => {
    first = pack_it()
    remove_games()
    second = begin("Moves        0", on_games)
    wait(1s)
    remove_file("games/s")
    press(first, "n", "Not saved")
    quit_after(second, "d")
    first.type_text("q")
    expect first.wait_for_exit(2s) == 1 and says_why_unsaved(first) and saved_moves("games/s") == 1
  })
}

test "with no home and no --save, play goes on, and quitting says that it isn't saved" {
  scenarios.run(main.main, autostart: false, () => {
    player = begin("Not saved")
    press(player, "d\td", "Best         2\n")
    player.type_text("q")
    expect player.wait_for_exit(1s) == 1
    expect player.terminal_output()
      .contains("tentbag: your game isn't saved: neither XDG_STATE_HOME nor HOME is set")
  })
}

test "a hinted mark alone is saved, but doesn't put its level in the list" {
  at_home(() => {
    quit_after(begin("Level 13", "--save s -l 13"), "hp")
    player = begin("Level 12", "--save s")
    press(player, "l", "> 12 ")
    rows = screen(player).lines().filter(line => line.contains("  the "))
    numbers = rows.filter_map(row => row.replace(">", "").words().first()?.to_int())
    expect rows.size == 12 and numbers == List.filled_by(12, at => at + 1)
    press(player, "ln", "Level 13")
    expect screen(player).contains("Moves        0 hinted\n")
  })
}

fn has_left_screen(player: HostProcess) -> Bool { player.terminal_output().contains("\x1b[?1049l") }

test "Ctrl-Z writes the last keys before it stops the game, so a kill then loses nothing" {
  at_home(() => {
    player = begin("Moves        0", on_games)
    set_disk_fault(each(:ok, :slow(100ms)))
    player.type_text("d\td\x1a")

    // It gives the terminal back just before it stops.
    for _ in 0..100 {
      if has_left_screen(player) { break }
      wait(10ms)
    }

    expect has_left_screen(player)
    player.signal(:kill)
    _ = player.wait_for_exit(1s)
    expect screen(begin("Packed in 2 moves", on_games)).contains("Best         2\n")
  })
}

test "a save is written through a link, which stays a link and gets no lock of its own" {
  at_home(() => {
    quit_after(begin("Moves        0", "--save real"), "d")
    main_host()
      .run_function(() => file_details.make_symlink("real", "link") catch e { panic("{e}") })
    quit_after(begin("Moves        1", "--save link"), "\td")
    expect main_host().run_function(() => file_details.link_target("link") catch e { panic("{e}") })
      == "real".bytes
    expect read_file_bytes("link.lock") is none
    expect screen(begin("Packed in 2 moves", "--save real")).contains("Best         2\n")
  })
}

test "what's written over the save during play is named on quitting, and again at the next start" {
  at_home(() => {
    player = pack_it()
    write_file("games/s", "hello")
    player.type_text("q")
    expect player.wait_for_exit(1s) == 1
    expect player.terminal_output()
      .contains("tentbag: your game isn't saved: games/s: it has changed since it was read")

    next = start_command(on_games, has_terminal: true)
    expect next.wait_for_exit(2s) == 1
    expect next.terminal_output().contains("tentbag: the save is damaged: games/s")
    expect games_save() == "hello".bytes
  })
}

// Players have saves in this form, so it mustn't change by accident.
const sample_save = """
  0441171183ad17bf628af964018338144e9538af823407b1890200825a76b189a204e5153143e4499a6000c08d5ac0
  aa790300c08d5ac0aa790400e0028338144e9538afe0825a76b1896000824e958af9825a76b189a104e5153143e449
  9a6000c0865cc05aa7070183e515e4499a6000c05aa7070283e515e4499a6000c0aa7902
  """

test "a save's bytes stay the same from one version to the next" {
  at_home(() => {
    sample = codec.from_hex(sample_save.replace("\n", "")) else panic("it isn't hex")
    quit_after(begin("Level 1", "--save s"), "d\td\rhar")
    expect sample.size == 130 and read_file_bytes("s") == sample

    write_file("earlier", sample)
    player = begin("Level 2", "--save earlier")
    expect screen(player).contains("Moves        0\n")
    press(player, "u", "Moves        1 hinted\n")
    press(player, "p", "Packed in 2 moves")
    expect screen(player).contains("Best         2\n")
  })
}

table Key | text: Str {
  swing   | "d"
  pick    | "\t"
  restart | "r"
  next    | "n"
}

// What something other than the game does to the save.
type Meddling =
  | remove
  | empty
  | cut_short
  | replace
  | copy_exactly
  | put_back(Age)
  | remove_lock
  | remove_folder
  | block_folder

// How many of the game's writes ago a backup was made.
type Age = Int where 1 <= it <= 3

type Step = press(Key) | meddle(Meddling)
type Steps = List<Step> where it.size <= 12

table Leaving | exit_code: Int | exit_code_if_unsaved: Int {
  quit        | 0              | 1
  ctrl_c      | 130            | 1
  end_input   | 130            | 1
  hang_up     | 129            | 129
  terminate   | 143            | 143
}

// A plain account of a sitting: the play so far, each save that the game has left, and what's there
// now, which is nothing if it's missing.
data Sitting {
  app: App,
  left: List<List<u8>>,
  there: List<u8>,
  is_behind: Bool = false,
  is_blocked: Bool = false,
}

fn Sitting.backup(self, age: Size) -> List<u8> { @left[max(@left.size - 1 - age, 0)] }

fn Sitting.is_changed(self) -> Bool {
  @is_blocked or (not @there.is_empty() and @there != @backup(0))
}

fn Sitting.press(edit self, player: HostProcess, key: Key) {
  before = @app.saved()
  match key {
    :swing => @app.swing(:clockwise)
    :pick => @app.pick_along(1)
    :restart => @app.restart()
    :next => @app.change_level(1)
  }

  if @app.saved() != before { @is_behind = true }
  player.type_text(key.text)
}

fn Sitting.meddle(edit self, meddling: Meddling) {
  @there = match meddling {
    :remove | :empty | :remove_folder | :block_folder => []
    :remove_lock => @there
    :cut_short => copy @backup(0)[..9]
    :replace => save.encode(App.new(level.generate(40)).saved())
    :copy_exactly => @backup(0)
    :put_back(age) => @backup(age)
  }

  if @is_blocked { remove_file("games") }
  @is_blocked = meddling is :block_folder
  match meddling {
    :remove => remove_file("games/s")
    :remove_lock => remove_file("games/s.lock")
    :remove_folder => remove_games()
    :block_folder => {
      remove_games()
      write_file("games", "in the way")
    }
    else => {
      remove_file("games/s")
      write_file("games/s", @there)
    }
  }
}

// Expects the save to have all of the play, unless something else has changed it.
fn Sitting.expect_saved_if_unchanged(edit self) {
  if @is_blocked {
    expect read_file_bytes("games") == "in the way".bytes
  } else if @is_changed() {
    expect games_save() == @there
  } else {
    expect save.decode(games_save()) == @app.saved()
    (@there, @is_behind) = (games_save(), false)
    @left.push(@there)
  }
}

fn leave(player: HostProcess, leaving: Leaving) -> Int? {
  match leaving {
    :quit => player.type_text("q")
    :ctrl_c => player.type_text("\x03")
    :end_input => player.close_input()
    :hang_up => player.signal(:hup)
    :terminate => player.signal(:term)
  }

  player.wait_for_exit(1s)
}

// Expects the save to end up whole, or else to be left alone with the game saying so.
fn check_sitting(steps: [Step], leaving: Leaving, is_resumed: Bool) {
  at_home(() => {
    if is_resumed { quit_after(begin("Level 1", on_games), "") }
    player = begin("Level 1", on_games)
    wait(1s)
    var sitting = Sitting {
      app: App.new(level.generate(1)),
      left: [games_save()],
      there: games_save(),
    }

    for step in steps {
      match step {
        :press(key) => sitting.press(player, key)
        :meddle(meddling) => sitting.meddle(meddling)
      }

      wait(1s)
      if sitting.is_behind {
        sitting.expect_saved_if_unchanged()
        if not sitting.is_changed() { expect_second_copy_refused() }
      }

      // The screen needn't notice a change to the save until there's something to write.
      if sitting.is_behind or not sitting.is_changed() {
        expect is_warning(player) == sitting.is_behind
      }
    }

    exit_code = if sitting.is_changed() { leaving.exit_code_if_unsaved } else { leaving.exit_code }
    expect leave(player, leaving) == exit_code and says_why_unsaved(player) == sitting.is_changed()
    sitting.expect_saved_if_unchanged()
  })
}

test "whatever is done to the save, no play is lost in silence and no change is overwritten" (
  steps: Steps,
  leaving: Leaving,
  is_resumed: Bool,
) {
  set_time_limit(120s)
  check_sitting(steps, leaving, is_resumed)
}

test "that holds for each thing that's done to it, just before each way of leaving" {
  set_time_limit(120s)
  meddling = each<Meddling>(
    :remove,
    :empty,
    :cut_short,
    :replace,
    :copy_exactly,
    :put_back(1),
    :remove_lock,
    :remove_folder,
    :block_folder,
  )
  var steps: List<Step> = [:press(:swing), :meddle(meddling)]
  if each(true, false) { steps.push(:press(:next)) }
  check_sitting(steps, each(Leaving.all), is_resumed: false)
}

const tick = 150ms

// A stretch of play, in which there's a swing at every tick or at none.
data Spell { ticks: Ticks, is_playing: Bool, is_stalled: Bool }
type Ticks = Int where 1 <= it <= 16
type Spells = List<Spell> where it.size <= 5

// Checks the screen against the file at every tick. Each swing adds a move, so the file's count
// says which of them are unwritten.
fn check_warnings(spells: [Spell]) {
  at_home(() => {
    player = begin("Moves        0", on_games)
    wait(1s)
    var ages = List<Duration>(), may_warn = false, healthy_for = 0s
    var pane = tui.Pane.new(80, 24, 0), drawn = 0
    for spell in spells {
      set_disk_fault(if spell.is_stalled { :stalled("games") } else { :ok }, optional: true)
      for _ in 0..spell.ticks {
        if spell.is_playing {
          player.type_text(if ages.size % 2 == 0 { "d" } else { "a" })
          ages.push(0s)
        }

        wait(tick)
        for edit age in ages { age += tick }
        healthy_for = if spell.is_stalled { 0s } else { healthy_for + tick }

        output = player.terminal_output()
        _ = pane.push(output.bytes[drawn..])
        drawn = output.size
        shown = pane.frame(0).text()
        expect shown.contains("Moves        {ages.size}\n")
        is_warned = shown.contains("Not saved")
        oldest_unwritten = ages.get(saved_moves("games/s"))
        is_overdue = oldest_unwritten is some(age) and age >= 2s
        if oldest_unwritten is none or healthy_for >= 2s { may_warn = false }
        if is_overdue { expect is_warned } else if not may_warn { expect not is_warned }

        // A change that's nearly due may be written late, between this tick and the next.
        may_warn = is_warned or oldest_unwritten is some(age) and age + tick >= 2s
      }
    }
  })
}

test "whenever the disk stalls, Not saved shows once a change is two seconds old, and no sooner" (
  spells: Spells,
) {
  set_time_limit(120s)
  check_warnings(spells)
}

test "that holds whether or not play goes on during a stall, and after it" {
  set_time_limit(120s)
  check_warnings([
    Spell { ticks: each(1, 2), is_playing: true, is_stalled: each(true, false) },
    Spell { ticks: each<Ticks>(10, 16), is_playing: each(true, false), is_stalled: true },
    Spell { ticks: 16, is_playing: each(true, false), is_stalled: false },
  ])
}
