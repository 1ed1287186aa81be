// Playing and leaving while the disk is full, failing or held up.
import server/scenarios { HostProcess, becomes_true, consistently, set_disk_fault, wait }
import ./machine {
  Leaving, at_home, games_save, is_warning, leave, press, quit_after, screen, usual_save,
}

with scenarios

test "while writes fail, play goes on and says so, and then all of it is saved" {
  at_home(() => {
    quit_after(usual_save.begin("Level 1"), "")
    player = usual_save.begin("Level 1")
    set_disk_fault(each(:full, :error), checks_next_run: false)
    press(player, "d", "Not saved")
    expect screen(player).contains("Moves        1")
    expect consistently(3s, () => screen(player).contains("Not saved"))

    set_disk_fault(:ok)
    press(player, "a", "Moves        2")
    expect becomes_true(1s, () => not screen(player).contains("Not saved"))
    expect usual_save.level_1_moves() == 2
    quit_after(player, "")
  })
}

test "quitting unsaved says why and exits with 1, and the old save stays" {
  at_home(() => {
    quit_after(usual_save.begin("Level 1"), "d")
    player = usual_save.begin("Level 1")
    set_disk_fault(:full)
    player.type_text("a")
    expect leave(player, each<Leaving>(:quit, :ctrl_c)) == 1
    expect usual_save.is_reported_unsaved(player)
    expect usual_save.level_1_moves() == 1
  })
}

test "looking at a save changes nothing, so it needs no write" {
  at_home(() => {
    quit_after(usual_save.begin("Level 1"), "d")
    set_disk_fault(:full, optional: true)
    quit_after(usual_save.begin("Moves        1"), "ll")
  })
}

test "fast play on a healthy disk never says Not saved" {
  at_home(() => {
    player = games_save.begin("Moves        0")
    for count in 0..100 {
      player.type_text(if count % 2 == 0 { "d" } else { "u" })
      wait(50ms)
      expect not is_warning(player)
    }
  })
}

// Starts with no save at games/s, and then holds up every call on that folder.
fn begin_and_stall() -> HostProcess {
  player = games_save.begin("Moves        0")
  wait(1s)
  set_disk_fault(:stalled("games"))
  player
}

test "while the disk is held up, keys answer and every screen says Not saved" {
  at_home(() => {
    player = begin_and_stall()
    player.type_text("d\td")
    wait(3s)
    expect screen(player).contains("Packed in 2 moves") and is_warning(player)
    press(player, "l", "Levels with a best: 1")
    expect consistently(3s, () => is_warning(player))

    set_disk_fault(:ok)
    expect becomes_true(2s, () => not is_warning(player))
    quit_after(player, "")
    _ = games_save.begin("Best         2\n")
  })
}

test "q waits for a disk that's held up, and the screen says Not saved meanwhile" {
  at_home(() => {
    player = begin_and_stall()
    player.type_text("d\td")
    expect leave(player, :quit, limit: 2100ms) is none and is_warning(player)
    player.type_text("u")
    expect leave(player, :ctrl_c, limit: 1m) is none and is_warning(player)

    set_disk_fault(:ok)
    expect player.wait_for_exit(1s) == 0
    _ = games_save.begin("Packed in 2 moves")
  })
}

test "a signal waits for a stalled disk, for longer if there was no warning, and then says why" {
  at_home(() => {
    player = begin_and_stall()
    press(player, "d", "Moves        1")
    (before_signal, limit) = each((0s, 14500ms), (3s, 4500ms))
    wait(before_signal)
    expect leave(player, :terminate, limit - 500ms) is none

    is_back_in_time = each(true, false)
    if is_back_in_time { set_disk_fault(:ok) }
    expect player.wait_for_exit(1s) == 143
      and games_save.is_reported_unsaved(player) != is_back_in_time
    set_disk_fault(:ok)
    _ = games_save.begin("Moves        {if is_back_in_time { 1 } else { 0 }}\n")
  })
}
