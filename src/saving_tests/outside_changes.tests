// What the game does when something else changes or removes its save or its folder.
import server/scenarios {
  becomes_true, consistently, read_file_bytes, remove_file, set_disk_fault, wait, write_file,
}
import ./machine {
  Leaving, at_home, games_save, is_warning, leave, press, quit_after, remove_folder, save_at,
  screen, start_leaving,
}

with scenarios

fn another_save() -> List<u8> {
  quit_after(save_at("other").begin("Level 5", "--level 5"), "")
  save_at("other").contents()
}

test "quitting says so if the save was cut short or replaced, even with nothing done since" {
  at_home(() => {
    player = games_save.begin_and_pack()
    changed = if each(true, false) { copy games_save.contents()[..9] } else { another_save() }
    write_file("games/s", changed)
    expect leave(player, each<Leaving>(:quit, :ctrl_c)) == 1
    expect games_save.is_reported_unsaved(player)
    expect games_save.contents() == changed
  })
}

test "what's written over the save during play is named on quitting, and again at the next start" {
  at_home(() => {
    player = games_save.begin_and_pack()
    write_file("games/s", "hello")
    expect leave(player, :quit) == 1
    expect player.terminal_output()
      .contains("tentbag: your game isn't saved: games/s: it has changed since it was read")

    games_save.expect_refusal("the save is damaged:")
    expect games_save.contents() == "hello".bytes
  })
}

test "leaving writes a removed or emptied save again, even with nothing done since" {
  at_home(() => {
    player = games_save.begin_and_pack()
    if each(true, false) {
      remove_file("games/s")
      quit_after(player, "")
    } else {
      write_file("games/s", "")
      expect leave(player, :hang_up) == 129
    }

    expect screen(games_save.begin("Packed in 2 moves")).contains("Best         2\n")
  })
}

test "a save that's replaced by an exact copy of itself hasn't changed" {
  at_home(() => {
    player = games_save.begin_and_pack()
    exact = games_save.contents()
    remove_file("games/s")
    write_file("games/s", exact)
    press(player, "n", "Level 2")
    expect consistently(1s, () => not is_warning(player))
    quit_after(player, "")
  })
}

test "a save that's touched while the last write waits for the disk is noticed too" {
  at_home(() => {
    player = games_save.begin("Moves        0")
    wait(1s)
    set_disk_fault(:slow(1s))
    player.type_text("d\td")
    start_leaving(player, :quit)

    // This is during the new file's sync, or else during its folder's.
    wait(each(500ms, 1500ms))
    put_there = each("", "hello")
    write_file("games/s", put_there)
    set_disk_fault(:ok)
    if put_there.is_empty() {
      expect player.wait_for_exit(3s) == 0 and games_save.level_1_moves() == 2
    } else {
      expect player.wait_for_exit(3s) == 1 and games_save.contents() == put_there.bytes
    }
  })
}

fn expect_level_2_after_packing() { press(games_save.begin("Level 2"), "p", "Best         2\n") }

test "a backup that's put back during play is left alone, until it's removed" {
  at_home(() => {
    quit_after(games_save.begin("Moves        0"), "d")
    backup = games_save.contents()
    player = games_save.begin("Moves        1")
    press(player, "\td", "Best         2\n")
    wait(1s)
    write_file("games/s", backup)
    press(player, "n", "Not saved")

    if each(true, false) {
      expect leave(player, :quit) == 1 and games_save.contents() == backup
      expect not screen(games_save.begin("Moves        1\n")).contains("Best")
    } else {
      remove_file("games/s")
      expect becomes_true(1s, () => not is_warning(player))
      quit_after(player, "")
      expect_level_2_after_packing()
    }
  })
}

test "a removed folder is made again at the next change, and a second copy is kept off it" {
  at_home(() => {
    player = games_save.begin_and_pack()
    remove_folder("games")
    press(player, "n", "Level 2")
    expect consistently(2s, () => not is_warning(player)) and read_file_bytes("games/s") is not none
    games_save.expect_refusal("another copy is playing on")
    quit_after(player, "")
    expect_level_2_after_packing()
  })
}

test "while a file is in the folder's way, the game is Not saved and keeps trying" {
  at_home(() => {
    player = games_save.begin_and_pack()
    remove_folder("games")
    write_file("games", "in the way")
    press(player, "n", "Not saved")
    expect consistently(2s, () => is_warning(player))
      and read_file_bytes("games") == "in the way".bytes

    remove_file("games")
    expect becomes_true(2s, () => not is_warning(player))
    quit_after(player, "")
    expect_level_2_after_packing()
  })
}

test "a second copy that starts while the folder is gone keeps the save" {
  at_home(() => {
    first = games_save.begin_and_pack()
    remove_folder("games")
    second = games_save.begin("Moves        0")
    wait(1s)
    remove_file("games/s")
    press(first, "n", "Not saved")
    quit_after(second, "d")
    expect leave(first, :quit, limit: 2s) == 1 and games_save.is_reported_unsaved(first)
    expect games_save.level_1_moves() == 1
  })
}
