// Helpers that start the real main again and again on a simulated machine, which keeps its disk.
import io
import extra/tui
import server/scenarios {
  HostProcess, becomes_true, main_host, read_file_bytes, start_command, wait,
}
import /src/main
import /src/save

pub fn at_home(scene: fn()) {
  scenarios.run(main.main, autostart: false, settings: ["HOME=home"], scene)
}

// A save's path, and the arguments that make the game use it.
pub data SaveAt { path: Text, arguments: Text }

pub const usual_save = SaveAt { path: "home/.local/state/tentbag/save", arguments: "" }
pub const games_save = save_at("games/s")

pub fn save_at(path: Str) -> SaveAt { SaveAt { path, arguments: "--save {path}" } }

pub fn SaveAt.start(self, options: Str = "") -> HostProcess {
  start_command("{@arguments} {options}".trim(), has_terminal: true)
}

// Starts the game, and waits for the screen to show the text.
pub fn SaveAt.begin(self, expected: Str, options: Str = "") -> HostProcess {
  player = @start(options)
  press(player, "", expected)
  player
}

// Starts with no save, packs level 1, and gives that a second to be written.
pub fn SaveAt.begin_and_pack(self) -> HostProcess {
  player = @begin("Moves        0")
  press(player, "d\td", "Best         2\n")
  wait(1s)
  player
}

// Starts the game, and expects it to exit with 1, giving this reason and then the save's path.
pub fn SaveAt.expect_refusal(self, reason: Str) {
  player = @start()
  expect player.wait_for_exit(2s) == 1
  expect player.terminal_output().contains("tentbag: {reason} {@path}")
}

pub fn SaveAt.is_reported_unsaved(self, player: HostProcess) -> Bool {
  player.terminal_output().contains("tentbag: your game isn't saved: {@path}: ")
}

pub fn SaveAt.contents(self) -> List<u8> { read_file_bytes(@path) else panic("there's no save") }

pub fn SaveAt.level_1_moves(self) -> Int {
  saved = save.decode(@contents()) else panic("it's damaged")
  saved.levels[1].game.swings.size
}

pub fn remove_folder(path: Path) {
  main_host().run_function(() => io.remove_tree(path) catch e { panic("{e}") })
}

pub fn screen(player: HostProcess) -> Text {
  var pane = tui.Pane.new(80, 24, 0)
  _ = pane.push(player.terminal_output().bytes)
  pane.frame(0).text()
}

pub fn is_warning(player: HostProcess) -> Bool { screen(player).contains("Not saved") }

// Types the keys, and waits for the screen to show the text.
pub fn press(player: HostProcess, keys: Str, expected: Str) {
  player.type_text(keys)
  expect becomes_true(1s, () => screen(player).contains(expected))
}

// The ways of leaving that give the game a chance to save.
pub table Leaving | exit_code: Int | exit_code_if_unsaved: Int {
  quit            | 0              | 1
  ctrl_c          | 130            | 1
  end_input       | 130            | 1
  hang_up         | 129            | 129
  terminate       | 143            | 143
}

pub fn start_leaving(player: HostProcess, leaving: Leaving) {
  match leaving {
    :quit => player.type_text("q")
    :ctrl_c => player.type_text("\x03")
    :end_input => player.close_input()
    :hang_up => player.signal(:hup)
    :terminate => player.signal(:term)
  }
}

// Returns the exit code, or none if the game is still running after this long.
pub fn leave(player: HostProcess, leaving: Leaving, limit: Duration = 1s) -> Int? {
  start_leaving(player, leaving)
  player.wait_for_exit(limit)
}

// Types the keys and q with no pause, and expects the game to end with all of it saved.
pub fn quit_after(player: HostProcess, keys: Str) {
  player.type_text(keys)
  expect leave(player, :quit) == 0
}

pub fn kill(player: HostProcess) {
  player.signal(:kill)
  _ = player.wait_for_exit(1s)
}
