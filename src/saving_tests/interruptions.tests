// What outlasts a kill, a power cut, a signal or Ctrl-Z.
import server/scenarios { HostProcess, power_loss, set_disk_fault, wait }
import ./machine {
  Leaving, at_home, games_save, kill, leave, press, quit_after, screen, usual_save,
}

with scenarios

test "a kill or a power cut loses no key that's two seconds old" {
  at_home(() => {
    first = usual_save.begin("Level 1")
    press(first, "d", "Moves        1")
    wait(2s)
    if each(true, false) { kill(first) } else { power_loss() }
    press(usual_save.begin("Moves        1"), "\td", "Packed in 2 moves")
  })
}

test "keys that never pause are saved too, even on a slow disk" {
  at_home(() => {
    player = usual_save.begin("Level 1")
    set_disk_fault(:slow(300ms))
    for count in 1..=40 {
      player.type_text(if count % 2 == 1 { "d" } else { "a" })
      wait(100ms)
    }

    kill(player)
    set_disk_fault(:ok)
    expect usual_save.level_1_moves() >= 20
  })
}

test "closing the terminal, or a signal, straight after a key loses nothing" {
  at_home(() => {
    player = usual_save.begin("Level 1")
    player.type_text("dad")
    wait(1ms)
    leaving = each<Leaving>(:hang_up, :terminate, :end_input)
    expect leave(player, leaving) == leaving.exit_code and usual_save.level_1_moves() == 3
  })
}

fn has_left_screen(player: HostProcess) -> Bool { player.terminal_output().contains("\x1b[?1049l") }

test "Ctrl-Z writes the last keys before it stops the game, so a kill then loses nothing" {
  at_home(() => {
    player = games_save.begin("Moves        0")
    set_disk_fault(each(:ok, :slow(100ms)))
    player.type_text("d\td\x1a")

    // It gives the terminal back just before it stops.
    for _ in 0..100 {
      if has_left_screen(player) { break }
      wait(10ms)
    }

    expect has_left_screen(player)
    kill(player)
    expect screen(games_save.begin("Packed in 2 moves")).contains("Best         2\n")
  })
}

test "whatever fails during play, the save opens, with the best that it had" {
  set_time_limit(120s)
  at_home(() => {
    quit_after(usual_save.begin("Level 1"), "d\td")
    simulate(() => {
      player = usual_save.start()
      for keys in ["r", "d"] {
        player.type_text(keys)
        wait(1s)
      }

      _ = leave(player, :quit, limit: 1m)
    })

    expect screen(usual_save.begin("Level 1")).contains("Best         2\n")
  })
}
