// These tests start the real main again and again on a simulated machine, which keeps its disk.
import codec
import file_details
import server/scenarios {
  HostProcess, becomes_true, consistently, main_host, power_loss, read_file_bytes, remove_file,
  set_disk_fault, wait, write_file,
}
import ./main
import ./saving_tests/machine {
  Leaving, SaveAt, at_home, games_save, is_warning, kill, leave, press, quit_after, remove_folder,
  save_at, screen, start_leaving, usual_save,
}

with scenarios

test "a start resumes with the hinge that was held, and undo goes back through it" {
  at_home(() => {
    quit_after(usual_save.begin("Moves        0"), "d\t")

    second = usual_save.begin("Moves        1\n")
    expect not screen(second).contains("Best")
    press(second, "d", "Packed in 2 moves, the same")
    expect screen(second).contains("Best         2\n")
    second.type_text("uu")
    expect leave(second, :ctrl_c) == 130

    third = usual_save.begin("Moves        0\n")
    expect screen(third).contains("Best         2\n") and screen(third).contains("╞═════●━●━━━━━┥")
  })
}

test "a kept attempt and its hinted mark outlast a quit on another level" {
  at_home(() => {
    quit_after(usual_save.begin("Level 1"), "hdrn")

    player = usual_save.begin("Level 2, the meadow")
    press(player, "p", "u brings your attempt back")
    expect screen(player).contains("Moves        0\n")
    press(player, "u", "Moves        1 hinted")
    press(player, "\td", "Packed in 2 moves with hints")
  })
}

test "a redone swing is saved, and an undone one isn't" {
  at_home(() => {
    first = usual_save.begin("Moves        0")
    press(first, "dunpy", "There's nothing to redo.")
    expect screen(first).contains("Moves        0\n")
    quit_after(first, "dauuy")

    second = usual_save.begin("Moves        1\n")
    press(second, "y", "There's nothing to redo.")
    press(second, "u", "Moves        0\n")
    press(second, "y", "Moves        1\n")
  })
}

test "--level opens a level as it was left, and the list has the saved ones" {
  at_home(() => {
    quit_after(usual_save.begin("Level 1"), "d\td\rha")

    player = usual_save.begin("Level 40", "--level 40")
    press(player, "l", "> 40 ")
    words = screen(player).words().list().join(" ")
    expect words.contains("with a best: 1 Unhinted and no longer than the known route: 1 ")
    expect words.contains(" 1 the backyard 2 2 - 2 the meadow 3 - 1 3 the orchard")
    quit_after(player, "")

    quit_after(usual_save.begin("Level 40"), "")
    quit_after(usual_save.begin("Moves        1 hinted", "--level 2"), "puud\t")
    press(usual_save.begin("Moves        1\n", "--level 1"), "d", "Packed in 2 moves")
  })
}

test "--save comes before XDG_STATE_HOME, and that before HOME" {
  (arguments, path) = each(
    ("", usual_save.path),
    ("XDG_STATE_HOME=", usual_save.path),
    ("XDG_STATE_HOME=state", "state/tentbag/save"),
    ("XDG_STATE_HOME=state --save new/mine", "new/mine"),
  )
  at_home(() => {
    quit_after(SaveAt { path, arguments }.begin("Level 1"), "d")
    for other in [usual_save.path, "state/tentbag/save", "new/mine"] {
      expect (read_file_bytes(other) is not none) == (other == path)
    }
  })
}

test "a damaged save is named, and left byte for byte as it was" {
  at_home(() => {
    quit_after(usual_save.begin("Level 1"), "d\td\rha")
    good = usual_save.contents()
    var altered = copy good
    altered[good.size / 2] ^= 1
    for damaged in [copy "hello".bytes, copy good[..good.size / 2], altered] {
      write_file(usual_save.path, damaged)
      usual_save.expect_refusal("the save is damaged:")
      expect usual_save.contents() == damaged
    }
  })
}

test "a second copy can't play on the same save, but can on another" {
  at_home(() => {
    press(usual_save.begin("Level 1"), "d", "Moves        1")
    usual_save.expect_refusal("another copy is playing on")
    quit_after(save_at("other").begin("Moves        0"), "")
  })
}

test "a kill or a power cut loses no key that's two seconds old" {
  at_home(() => {
    first = usual_save.begin("Level 1")
    press(first, "d", "Moves        1")
    wait(2s)
    if each(true, false) { kill(first) } else { power_loss() }
    press(usual_save.begin("Moves        1"), "\td", "Packed in 2 moves")
  })
}

test "keys that never pause are saved too, even on a slow disk" {
  at_home(() => {
    player = usual_save.begin("Level 1")
    set_disk_fault(:slow(300ms))
    for count in 1..=40 {
      player.type_text(if count % 2 == 1 { "d" } else { "a" })
      wait(100ms)
    }

    kill(player)
    set_disk_fault(:ok)
    expect usual_save.level_1_moves() >= 20
  })
}

test "closing the terminal, or a signal, straight after a key loses nothing" {
  at_home(() => {
    player = usual_save.begin("Level 1")
    player.type_text("dad")
    wait(1ms)
    leaving = each<Leaving>(:hang_up, :terminate, :end_input)
    expect leave(player, leaving) == leaving.exit_code and usual_save.level_1_moves() == 3
  })
}

test "whatever fails during play, the save opens, with the best that it had" {
  set_time_limit(120s)
  at_home(() => {
    quit_after(usual_save.begin("Level 1"), "d\td")
    simulate(() => {
      player = usual_save.start()
      for keys in ["r", "d"] {
        player.type_text(keys)
        wait(1s)
      }

      _ = leave(player, :quit, limit: 1m)
    })

    expect screen(usual_save.begin("Level 1")).contains("Best         2\n")
  })
}

test "while writes fail, play goes on and says so, and then all of it is saved" {
  at_home(() => {
    quit_after(usual_save.begin("Level 1"), "")
    player = usual_save.begin("Level 1")
    set_disk_fault(each(:full, :error), checks_next_run: false)
    press(player, "d", "Not saved")
    expect screen(player).contains("Moves        1")
    expect consistently(3s, () => screen(player).contains("Not saved"))

    set_disk_fault(:ok)
    press(player, "a", "Moves        2")
    expect becomes_true(1s, () => not screen(player).contains("Not saved"))
    expect usual_save.level_1_moves() == 2
    quit_after(player, "")
  })
}

test "quitting unsaved says why and exits with 1, and the old save stays" {
  at_home(() => {
    quit_after(usual_save.begin("Level 1"), "d")
    player = usual_save.begin("Level 1")
    set_disk_fault(:full)
    player.type_text("a")
    expect leave(player, each<Leaving>(:quit, :ctrl_c)) == 1
    expect usual_save.is_reported_unsaved(player)
    expect usual_save.level_1_moves() == 1
  })
}

test "looking at a save changes nothing, so it needs no write" {
  at_home(() => {
    quit_after(usual_save.begin("Level 1"), "d")
    set_disk_fault(:full, optional: true)
    quit_after(usual_save.begin("Moves        1"), "ll")
  })
}

fn another_save() -> List<u8> {
  quit_after(save_at("other").begin("Level 5", "--level 5"), "")
  save_at("other").contents()
}

test "quitting says so if the save was cut short or replaced, even with nothing done since" {
  at_home(() => {
    player = games_save.begin_and_pack()
    changed = if each(true, false) { copy games_save.contents()[..9] } else { another_save() }
    write_file("games/s", changed)
    expect leave(player, each<Leaving>(:quit, :ctrl_c)) == 1
    expect games_save.is_reported_unsaved(player)
    expect games_save.contents() == changed
  })
}

test "leaving writes a removed or emptied save again, even with nothing done since" {
  at_home(() => {
    player = games_save.begin_and_pack()
    if each(true, false) {
      remove_file("games/s")
      quit_after(player, "")
    } else {
      write_file("games/s", "")
      expect leave(player, :hang_up) == 129
    }

    expect screen(games_save.begin("Packed in 2 moves")).contains("Best         2\n")
  })
}

test "a save that's replaced by an exact copy of itself hasn't changed" {
  at_home(() => {
    player = games_save.begin_and_pack()
    exact = games_save.contents()
    remove_file("games/s")
    write_file("games/s", exact)
    press(player, "n", "Level 2")
    expect consistently(1s, () => not is_warning(player))
    quit_after(player, "")
  })
}

test "a backup that's put back during play is left alone, until it's removed" {
  at_home(() => {
    quit_after(games_save.begin("Moves        0"), "d")
    backup = games_save.contents()
    player = games_save.begin("Moves        1")
    press(player, "\td", "Best         2\n")
    wait(1s)
    write_file("games/s", backup)
    press(player, "n", "Not saved")

    if each(true, false) {
      expect leave(player, :quit) == 1 and games_save.contents() == backup
      expect not screen(games_save.begin("Moves        1\n")).contains("Best")
    } else {
      remove_file("games/s")
      expect becomes_true(1s, () => not is_warning(player))
      quit_after(player, "")
      expect_level_2_after_packing()
    }
  })
}

fn expect_level_2_after_packing() { press(games_save.begin("Level 2"), "p", "Best         2\n") }

// Starts with no save at games/s, and then holds up every call on that folder.
fn begin_and_stall() -> HostProcess {
  player = games_save.begin("Moves        0")
  wait(1s)
  set_disk_fault(:stalled("games"))
  player
}

test "while the disk is held up, keys answer and every screen says Not saved" {
  at_home(() => {
    player = begin_and_stall()
    player.type_text("d\td")
    wait(3s)
    expect screen(player).contains("Packed in 2 moves") and is_warning(player)
    press(player, "l", "Levels with a best: 1")
    expect consistently(3s, () => is_warning(player))

    set_disk_fault(:ok)
    expect becomes_true(2s, () => not is_warning(player))
    quit_after(player, "")
    _ = games_save.begin("Best         2\n")
  })
}

test "q waits for a disk that's held up, and the screen says Not saved meanwhile" {
  at_home(() => {
    player = begin_and_stall()
    player.type_text("d\td")
    expect leave(player, :quit, limit: 2100ms) is none and is_warning(player)
    player.type_text("u")
    expect leave(player, :ctrl_c, limit: 1m) is none and is_warning(player)

    set_disk_fault(:ok)
    expect player.wait_for_exit(1s) == 0
    _ = games_save.begin("Packed in 2 moves")
  })
}

test "a signal waits for a stalled disk, for longer if there was no warning, and then says why" {
  at_home(() => {
    player = begin_and_stall()
    press(player, "d", "Moves        1")
    (before_signal, limit) = each((0s, 14500ms), (3s, 4500ms))
    wait(before_signal)
    expect leave(player, :terminate, limit - 500ms) is none

    is_back_in_time = each(true, false)
    if is_back_in_time { set_disk_fault(:ok) }
    expect player.wait_for_exit(1s) == 143
      and games_save.is_reported_unsaved(player) != is_back_in_time
    set_disk_fault(:ok)
    _ = games_save.begin("Moves        {if is_back_in_time { 1 } else { 0 }}\n")
  })
}

test "a save that's touched while the last write waits for the disk is noticed too" {
  at_home(() => {
    player = games_save.begin("Moves        0")
    wait(1s)
    set_disk_fault(:slow(1s))
    player.type_text("d\td")
    start_leaving(player, :quit)

    // This is during the new file's sync, or else during its folder's.
    wait(each(500ms, 1500ms))
    put_there = each("", "hello")
    write_file("games/s", put_there)
    set_disk_fault(:ok)
    if put_there.is_empty() {
      expect player.wait_for_exit(3s) == 0 and games_save.level_1_moves() == 2
    } else {
      expect player.wait_for_exit(3s) == 1 and games_save.contents() == put_there.bytes
    }
  })
}

test "fast play on a healthy disk never says Not saved" {
  at_home(() => {
    player = games_save.begin("Moves        0")
    for count in 0..100 {
      player.type_text(if count % 2 == 0 { "d" } else { "u" })
      wait(50ms)
      expect not is_warning(player)
    }
  })
}

test "a removed folder is made again at the next change, and a second copy is kept off it" {
  at_home(() => {
    player = games_save.begin_and_pack()
    remove_folder("games")
    press(player, "n", "Level 2")
    expect consistently(2s, () => not is_warning(player)) and read_file_bytes("games/s") is not none
    games_save.expect_refusal("another copy is playing on")
    quit_after(player, "")
    expect_level_2_after_packing()
  })
}

test "while a file is in the folder's way, the game is Not saved and keeps trying" {
  at_home(() => {
    player = games_save.begin_and_pack()
    remove_folder("games")
    write_file("games", "in the way")
    press(player, "n", "Not saved")
    expect consistently(2s, () => is_warning(player))
      and read_file_bytes("games") == "in the way".bytes

    remove_file("games")
    expect becomes_true(2s, () => not is_warning(player))
    quit_after(player, "")
    expect_level_2_after_packing()
  })
}

test "a second copy that starts while the folder is gone keeps the save" {
  at_home(() => {
    first = games_save.begin_and_pack()
    remove_folder("games")
    second = games_save.begin("Moves        0")
    wait(1s)
    remove_file("games/s")
    press(first, "n", "Not saved")
    quit_after(second, "d")
    expect leave(first, :quit, limit: 2s) == 1 and games_save.is_reported_unsaved(first)
    expect games_save.level_1_moves() == 1
  })
}

test "with no home and no --save, play goes on, and quitting says that it isn't saved" {
  scenarios.run(main.main, autostart: false, () => {
    player = usual_save.begin("Not saved")
    press(player, "d\td", "Best         2\n")
    expect leave(player, :quit) == 1
    expect player.terminal_output()
      .contains("tentbag: your game isn't saved: neither XDG_STATE_HOME nor HOME is set")
  })
}

test "a hinted mark alone is saved, but doesn't put its level in the list" {
  at_home(() => {
    quit_after(save_at("s").begin("Level 13", "-l 13"), "hp")
    player = save_at("s").begin("Level 12")
    press(player, "l", "> 12 ")
    rows = screen(player).lines().filter(line => line.contains("  the "))
    numbers = rows.filter_map(row => row.replace(">", "").words().first()?.to_int())
    expect rows.size == 12 and numbers == List.filled_by(12, at => at + 1)
    press(player, "ln", "Level 13")
    expect screen(player).contains("Moves        0 hinted\n")
  })
}

fn has_left_screen(player: HostProcess) -> Bool { player.terminal_output().contains("\x1b[?1049l") }

test "Ctrl-Z writes the last keys before it stops the game, so a kill then loses nothing" {
  at_home(() => {
    player = games_save.begin("Moves        0")
    set_disk_fault(each(:ok, :slow(100ms)))
    player.type_text("d\td\x1a")

    // It gives the terminal back just before it stops.
    for _ in 0..100 {
      if has_left_screen(player) { break }
      wait(10ms)
    }

    expect has_left_screen(player)
    kill(player)
    expect screen(games_save.begin("Packed in 2 moves")).contains("Best         2\n")
  })
}

test "a save is written through a link, which stays a link and gets no lock of its own" {
  at_home(() => {
    quit_after(save_at("real").begin("Moves        0"), "d")
    main_host()
      .run_function(() => file_details.make_symlink("real", "link") catch e { panic("{e}") })
    quit_after(save_at("link").begin("Moves        1"), "\td")
    expect main_host().run_function(() => file_details.link_target("link") catch e { panic("{e}") })
      == "real".bytes
    expect read_file_bytes("link.lock") is none
    expect screen(save_at("real").begin("Packed in 2 moves")).contains("Best         2\n")
  })
}

test "what's written over the save during play is named on quitting, and again at the next start" {
  at_home(() => {
    player = games_save.begin_and_pack()
    write_file("games/s", "hello")
    expect leave(player, :quit) == 1
    expect player.terminal_output()
      .contains("tentbag: your game isn't saved: games/s: it has changed since it was read")

    games_save.expect_refusal("the save is damaged:")
    expect games_save.contents() == "hello".bytes
  })
}

// Players have saves in this form, so it mustn't change by accident.
const sample_save = """
  0441171183ad17bf628af964018338144e9538af823407b1890200825a76b189a204e5153143e4499a6000c08d5ac0
  aa790300c08d5ac0aa790400e0028338144e9538afe0825a76b1896000824e958af9825a76b189a104e5153143e449
  9a6000c0865cc05aa7070183e515e4499a6000c05aa7070283e515e4499a6000c0aa7902
  """

test "a save's bytes stay the same from one version to the next" {
  at_home(() => {
    sample = codec.from_hex(sample_save.replace("\n", "")) else panic("it isn't hex")
    quit_after(save_at("s").begin("Level 1"), "d\td\rhar")
    expect sample.size == 130 and save_at("s").contents() == sample

    write_file("earlier", sample)
    player = save_at("earlier").begin("Level 2")
    expect screen(player).contains("Moves        0\n")
    press(player, "u", "Moves        1 hinted\n")
    press(player, "p", "Packed in 2 moves")
    expect screen(player).contains("Best         2\n")
  })
}
