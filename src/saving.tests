// These tests start the real main again and again on a simulated machine, which keeps its disk.
import server/scenarios {
  HostProcess, becomes_true, consistently, read_file_bytes, remove_file, set_disk_fault, wait,
  write_file,
}
import ./saving_tests/machine {
  Leaving, at_home, games_save, is_warning, leave, press, quit_after, remove_folder, save_at,
  screen, start_leaving, usual_save,
}

with scenarios

test "while writes fail, play goes on and says so, and then all of it is saved" {
  at_home(() => {
    quit_after(usual_save.begin("Level 1"), "")
    player = usual_save.begin("Level 1")
    set_disk_fault(each(:full, :error), checks_next_run: false)
    press(player, "d", "Not saved")
    expect screen(player).contains("Moves        1")
    expect consistently(3s, () => screen(player).contains("Not saved"))

    set_disk_fault(:ok)
    press(player, "a", "Moves        2")
    expect becomes_true(1s, () => not screen(player).contains("Not saved"))
    expect usual_save.level_1_moves() == 2
    quit_after(player, "")
  })
}

test "quitting unsaved says why and exits with 1, and the old save stays" {
  at_home(() => {
    quit_after(usual_save.begin("Level 1"), "d")
    player = usual_save.begin("Level 1")
    set_disk_fault(:full)
    player.type_text("a")
    expect leave(player, each<Leaving>(:quit, :ctrl_c)) == 1
    expect usual_save.is_reported_unsaved(player)
    expect usual_save.level_1_moves() == 1
  })
}

test "looking at a save changes nothing, so it needs no write" {
  at_home(() => {
    quit_after(usual_save.begin("Level 1"), "d")
    set_disk_fault(:full, optional: true)
    quit_after(usual_save.begin("Moves        1"), "ll")
  })
}

fn another_save() -> List<u8> {
  quit_after(save_at("other").begin("Level 5", "--level 5"), "")
  save_at("other").contents()
}

test "quitting says so if the save was cut short or replaced, even with nothing done since" {
  at_home(() => {
    player = games_save.begin_and_pack()
    changed = if each(true, false) { copy games_save.contents()[..9] } else { another_save() }
    write_file("games/s", changed)
    expect leave(player, each<Leaving>(:quit, :ctrl_c)) == 1
    expect games_save.is_reported_unsaved(player)
    expect games_save.contents() == changed
  })
}

test "leaving writes a removed or emptied save again, even with nothing done since" {
  at_home(() => {
    player = games_save.begin_and_pack()
    if each(true, false) {
      remove_file("games/s")
      quit_after(player, "")
    } else {
      write_file("games/s", "")
      expect leave(player, :hang_up) == 129
    }

    expect screen(games_save.begin("Packed in 2 moves")).contains("Best         2\n")
  })
}

test "a save that's replaced by an exact copy of itself hasn't changed" {
  at_home(() => {
    player = games_save.begin_and_pack()
    exact = games_save.contents()
    remove_file("games/s")
    write_file("games/s", exact)
    press(player, "n", "Level 2")
    expect consistently(1s, () => not is_warning(player))
    quit_after(player, "")
  })
}

test "a backup that's put back during play is left alone, until it's removed" {
  at_home(() => {
    quit_after(games_save.begin("Moves        0"), "d")
    backup = games_save.contents()
    player = games_save.begin("Moves        1")
    press(player, "\td", "Best         2\n")
    wait(1s)
    write_file("games/s", backup)
    press(player, "n", "Not saved")

    if each(true, false) {
      expect leave(player, :quit) == 1 and games_save.contents() == backup
      expect not screen(games_save.begin("Moves        1\n")).contains("Best")
    } else {
      remove_file("games/s")
      expect becomes_true(1s, () => not is_warning(player))
      quit_after(player, "")
      expect_level_2_after_packing()
    }
  })
}

fn expect_level_2_after_packing() { press(games_save.begin("Level 2"), "p", "Best         2\n") }

// Starts with no save at games/s, and then holds up every call on that folder.
fn begin_and_stall() -> HostProcess {
  player = games_save.begin("Moves        0")
  wait(1s)
  set_disk_fault(:stalled("games"))
  player
}

test "while the disk is held up, keys answer and every screen says Not saved" {
  at_home(() => {
    player = begin_and_stall()
    player.type_text("d\td")
    wait(3s)
    expect screen(player).contains("Packed in 2 moves") and is_warning(player)
    press(player, "l", "Levels with a best: 1")
    expect consistently(3s, () => is_warning(player))

    set_disk_fault(:ok)
    expect becomes_true(2s, () => not is_warning(player))
    quit_after(player, "")
    _ = games_save.begin("Best         2\n")
  })
}

test "q waits for a disk that's held up, and the screen says Not saved meanwhile" {
  at_home(() => {
    player = begin_and_stall()
    player.type_text("d\td")
    expect leave(player, :quit, limit: 2100ms) is none and is_warning(player)
    player.type_text("u")
    expect leave(player, :ctrl_c, limit: 1m) is none and is_warning(player)

    set_disk_fault(:ok)
    expect player.wait_for_exit(1s) == 0
    _ = games_save.begin("Packed in 2 moves")
  })
}

test "a signal waits for a stalled disk, for longer if there was no warning, and then says why" {
  at_home(() => {
    player = begin_and_stall()
    press(player, "d", "Moves        1")
    (before_signal, limit) = each((0s, 14500ms), (3s, 4500ms))
    wait(before_signal)
    expect leave(player, :terminate, limit - 500ms) is none

    is_back_in_time = each(true, false)
    if is_back_in_time { set_disk_fault(:ok) }
    expect player.wait_for_exit(1s) == 143
      and games_save.is_reported_unsaved(player) != is_back_in_time
    set_disk_fault(:ok)
    _ = games_save.begin("Moves        {if is_back_in_time { 1 } else { 0 }}\n")
  })
}

test "a save that's touched while the last write waits for the disk is noticed too" {
  at_home(() => {
    player = games_save.begin("Moves        0")
    wait(1s)
    set_disk_fault(:slow(1s))
    player.type_text("d\td")
    start_leaving(player, :quit)

    // This is during the new file's sync, or else during its folder's.
    wait(each(500ms, 1500ms))
    put_there = each("", "hello")
    write_file("games/s", put_there)
    set_disk_fault(:ok)
    if put_there.is_empty() {
      expect player.wait_for_exit(3s) == 0 and games_save.level_1_moves() == 2
    } else {
      expect player.wait_for_exit(3s) == 1 and games_save.contents() == put_there.bytes
    }
  })
}

test "fast play on a healthy disk never says Not saved" {
  at_home(() => {
    player = games_save.begin("Moves        0")
    for count in 0..100 {
      player.type_text(if count % 2 == 0 { "d" } else { "u" })
      wait(50ms)
      expect not is_warning(player)
    }
  })
}

test "a removed folder is made again at the next change, and a second copy is kept off it" {
  at_home(() => {
    player = games_save.begin_and_pack()
    remove_folder("games")
    press(player, "n", "Level 2")
    expect consistently(2s, () => not is_warning(player)) and read_file_bytes("games/s") is not none
    games_save.expect_refusal("another copy is playing on")
    quit_after(player, "")
    expect_level_2_after_packing()
  })
}

test "while a file is in the folder's way, the game is Not saved and keeps trying" {
  at_home(() => {
    player = games_save.begin_and_pack()
    remove_folder("games")
    write_file("games", "in the way")
    press(player, "n", "Not saved")
    expect consistently(2s, () => is_warning(player))
      and read_file_bytes("games") == "in the way".bytes

    remove_file("games")
    expect becomes_true(2s, () => not is_warning(player))
    quit_after(player, "")
    expect_level_2_after_packing()
  })
}

test "a second copy that starts while the folder is gone keeps the save" {
  at_home(() => {
    first = games_save.begin_and_pack()
    remove_folder("games")
    second = games_save.begin("Moves        0")
    wait(1s)
    remove_file("games/s")
    press(first, "n", "Not saved")
    quit_after(second, "d")
    expect leave(first, :quit, limit: 2s) == 1 and games_save.is_reported_unsaved(first)
    expect games_save.level_1_moves() == 1
  })
}

test "what's written over the save during play is named on quitting, and again at the next start" {
  at_home(() => {
    player = games_save.begin_and_pack()
    write_file("games/s", "hello")
    expect leave(player, :quit) == 1
    expect player.terminal_output()
      .contains("tentbag: your game isn't saved: games/s: it has changed since it was read")

    games_save.expect_refusal("the save is damaged:")
    expect games_save.contents() == "hello".bytes
  })
}
