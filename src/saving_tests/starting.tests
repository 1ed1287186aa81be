// What a start resumes, which save it uses, and when it refuses one.
import codec
import file_details
import server/scenarios { main_host, read_file_bytes, write_file }
import /src/main
import ./machine { SaveAt, at_home, leave, press, quit_after, save_at, screen, usual_save }

with scenarios

test "a start resumes with the hinge that was held, and undo goes back through it" {
  at_home(() => {
    quit_after(usual_save.begin("Moves        0"), "d\t")

    second = usual_save.begin("Moves        1\n")
    expect not screen(second).contains("Best")
    press(second, "d", "Packed in 2 moves, the same")
    expect screen(second).contains("Best         2\n")
    second.type_text("uu")
    expect leave(second, :ctrl_c) == 130

    third = usual_save.begin("Moves        0\n")
    expect screen(third).contains("Best         2\n") and screen(third).contains("╞═════●━●━━━━━┥")
  })
}

test "a kept attempt and its hinted mark outlast a quit on another level" {
  at_home(() => {
    quit_after(usual_save.begin("Level 1"), "hdrn")

    player = usual_save.begin("Level 2, the meadow")
    press(player, "p", "u brings your attempt back")
    expect screen(player).contains("Moves        0\n")
    press(player, "u", "Moves        1 hinted")
    press(player, "\td", "Packed in 2 moves with hints")
  })
}

test "a redone swing is saved, and an undone one isn't" {
  at_home(() => {
    first = usual_save.begin("Moves        0")
    press(first, "dunpy", "There's nothing to redo.")
    expect screen(first).contains("Moves        0\n")
    quit_after(first, "dauuy")

    second = usual_save.begin("Moves        1\n")
    press(second, "y", "There's nothing to redo.")
    press(second, "u", "Moves        0\n")
    press(second, "y", "Moves        1\n")
  })
}

test "--level opens a level as it was left, and the list has the saved ones" {
  at_home(() => {
    quit_after(usual_save.begin("Level 1"), "d\td\rha")

    player = usual_save.begin("Level 40", "--level 40")
    press(player, "l", "> 40 ")
    words = screen(player).words().list().join(" ")
    expect words.contains("with a best: 1 Unhinted and no longer than the known route: 1 ")
    expect words.contains(" 1 the backyard 2 2 - 2 the meadow 3 - 1 3 the orchard")
    quit_after(player, "")

    quit_after(usual_save.begin("Level 40"), "")
    quit_after(usual_save.begin("Moves        1 hinted", "--level 2"), "puud\t")
    press(usual_save.begin("Moves        1\n", "--level 1"), "d", "Packed in 2 moves")
  })
}

test "a hinted mark alone is saved, but doesn't put its level in the list" {
  at_home(() => {
    quit_after(save_at("s").begin("Level 13", "-l 13"), "hp")
    player = save_at("s").begin("Level 12")
    press(player, "l", "> 12 ")
    rows = screen(player).lines().filter(line => line.contains("  the "))
    numbers = rows.filter_map(row => row.replace(">", "").words().first()?.to_int())
    expect rows.size == 12 and numbers == List.filled_by(12, at => at + 1)
    press(player, "ln", "Level 13")
    expect screen(player).contains("Moves        0 hinted\n")
  })
}

// Players have saves in this form, so it mustn't change by accident.
const sample_save = """
  0441171183ad17bf628af964018338144e9538af823407b1890200825a76b189a204e5153143e4499a6000c08d5ac0
  aa790300c08d5ac0aa790400e0028338144e9538afe0825a76b1896000824e958af9825a76b189a104e5153143e449
  9a6000c0865cc05aa7070183e515e4499a6000c05aa7070283e515e4499a6000c0aa7902
  """

test "a save's bytes stay the same from one version to the next" {
  at_home(() => {
    sample = codec.from_hex(sample_save.replace("\n", "")) else panic("it isn't hex")
    quit_after(save_at("s").begin("Level 1"), "d\td\rhar")
    expect sample.size == 130 and save_at("s").contents() == sample

    write_file("earlier", sample)
    player = save_at("earlier").begin("Level 2")
    expect screen(player).contains("Moves        0\n")
    press(player, "u", "Moves        1 hinted\n")
    press(player, "p", "Packed in 2 moves")
    expect screen(player).contains("Best         2\n")
  })
}

test "--save comes before XDG_STATE_HOME, and that before HOME" {
  (arguments, path) = each(
    ("", usual_save.path),
    ("XDG_STATE_HOME=", usual_save.path),
    ("XDG_STATE_HOME=state", "state/tentbag/save"),
    ("XDG_STATE_HOME=state --save new/mine", "new/mine"),
  )
  at_home(() => {
    quit_after(SaveAt { path, arguments }.begin("Level 1"), "d")
    for other in [usual_save.path, "state/tentbag/save", "new/mine"] {
      expect (read_file_bytes(other) is not none) == (other == path)
    }
  })
}

test "a save is written through a link, which stays a link and gets no lock of its own" {
  at_home(() => {
    quit_after(save_at("real").begin("Moves        0"), "d")
    main_host()
      .run_function(() => file_details.make_symlink("real", "link") catch e { panic("{e}") })
    quit_after(save_at("link").begin("Moves        1"), "\td")
    expect main_host().run_function(() => file_details.link_target("link") catch e { panic("{e}") })
      == "real".bytes
    expect read_file_bytes("link.lock") is none
    expect screen(save_at("real").begin("Packed in 2 moves")).contains("Best         2\n")
  })
}

test "with no home and no --save, play goes on, and quitting says that it isn't saved" {
  scenarios.run(main.main, autostart: false, () => {
    player = usual_save.begin("Not saved")
    press(player, "d\td", "Best         2\n")
    expect leave(player, :quit) == 1
    expect player.terminal_output()
      .contains("tentbag: your game isn't saved: neither XDG_STATE_HOME nor HOME is set")
  })
}

test "a damaged save is named, and left byte for byte as it was" {
  at_home(() => {
    quit_after(usual_save.begin("Level 1"), "d\td\rha")
    good = usual_save.contents()
    var altered = copy good
    altered[good.size / 2] ^= 1
    for damaged in [copy "hello".bytes, copy good[..good.size / 2], altered] {
      write_file(usual_save.path, damaged)
      usual_save.expect_refusal("the save is damaged:")
      expect usual_save.contents() == damaged
    }
  })
}

test "a second copy can't play on the same save, but can on another" {
  at_home(() => {
    press(usual_save.begin("Level 1"), "d", "Moves        1")
    usual_save.expect_refusal("another copy is playing on")
    quit_after(save_at("other").begin("Moves        0"), "")
  })
}
