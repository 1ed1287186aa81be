// Drawn sittings in which something else touches the save, checked against a plain model.
import server/scenarios { HostProcess, read_file_bytes, remove_file, wait, write_file }
import /src/app { App }
import /src/level
import /src/save
import ./machine {
  Leaving, at_home, games_save, is_warning, leave, press, quit_after, remove_folder,
}

with scenarios

table Key | text: Str {
  swing   | "d"
  pick    | "\t"
  restart | "r"
  next    | "n"
}

// What something other than the game does to the save.
type Meddling =
  | remove
  | empty
  | cut_short
  | replace
  | copy_exactly
  | put_back(Age)
  | remove_lock
  | remove_folder
  | block_folder

// How many of the game's writes ago a backup was made.
type Age = Int where 1 <= it <= 3

type Step = press(Key) | meddle(Meddling)
type Steps = List<Step> where it.size <= 12

// A plain account of a sitting: the play so far, each save that the game has left, and what's there
// now, which is nothing if it's missing.
data Sitting {
  app: App,
  left: List<List<u8>>,
  there: List<u8>,
  is_behind: Bool = false,
  is_blocked: Bool = false,
}

fn Sitting.backup(self, age: Size) -> List<u8> { @left[max(@left.size - 1 - age, 0)] }

fn Sitting.is_changed(self) -> Bool {
  @is_blocked or (not @there.is_empty() and @there != @backup(0))
}

fn Sitting.press(edit self, player: HostProcess, key: Key) {
  before = @app.saved()
  match key {
    :swing => @app.swing(:clockwise)
    :pick => @app.pick_along(1)
    :restart => @app.restart()
    :next => @app.change_level(1)
  }

  if @app.saved() != before { @is_behind = true }
  player.type_text(key.text)
}

fn Sitting.meddle(edit self, meddling: Meddling) {
  @there = match meddling {
    :remove | :empty | :remove_folder | :block_folder => []
    :remove_lock => @there
    :cut_short => copy @backup(0)[..9]
    :replace => save.encode(App.new(level.generate(40)).saved())
    :copy_exactly => @backup(0)
    :put_back(age) => @backup(age)
  }

  if @is_blocked { remove_file("games") }
  @is_blocked = meddling is :block_folder
  match meddling {
    :remove => remove_file("games/s")
    :remove_lock => remove_file("games/s.lock")
    :remove_folder => remove_folder("games")
    :block_folder => {
      remove_folder("games")
      write_file("games", "in the way")
    }
    else => {
      remove_file("games/s")
      write_file("games/s", @there)
    }
  }
}

// Expects the save to have all of the play, unless something else has changed it.
fn Sitting.expect_saved_if_unchanged(edit self) {
  if @is_blocked {
    expect read_file_bytes("games") == "in the way".bytes
  } else if @is_changed() {
    expect games_save.contents() == @there
  } else {
    expect save.decode(games_save.contents()) == @app.saved()
    (@there, @is_behind) = (games_save.contents(), false)
    @left.push(@there)
  }
}

// Expects the save to end up whole, or else to be left alone with the game saying so.
fn check_sitting(steps: [Step], leaving: Leaving, is_resumed: Bool) {
  at_home(() => {
    if is_resumed { quit_after(games_save.begin("Level 1"), "") }
    player = games_save.begin("Level 1")
    wait(1s)
    var sitting = Sitting {
      app: App.new(level.generate(1)),
      left: [games_save.contents()],
      there: games_save.contents(),
    }

    for step in steps {
      match step {
        :press(key) => sitting.press(player, key)
        :meddle(meddling) => sitting.meddle(meddling)
      }

      wait(1s)
      if sitting.is_behind {
        sitting.expect_saved_if_unchanged()
        if not sitting.is_changed() { games_save.expect_refusal("another copy is playing on") }
      }

      // The screen needn't notice a change to the save until there's something to write.
      if sitting.is_behind or not sitting.is_changed() {
        expect is_warning(player) == sitting.is_behind
      }
    }

    exit_code = if sitting.is_changed() { leaving.exit_code_if_unsaved } else { leaving.exit_code }
    expect leave(player, leaving) == exit_code
      and games_save.is_reported_unsaved(player) == sitting.is_changed()
    sitting.expect_saved_if_unchanged()
  })
}

test "whatever is done to the save, no play is lost in silence and no change is overwritten" (
  steps: Steps,
  leaving: Leaving,
  is_resumed: Bool,
) {
  set_time_limit(120s)
  check_sitting(steps, leaving, is_resumed)
}

test "each thing that can be done to the save is noticed by each way of leaving" {
  set_time_limit(120s)
  meddling = each<Meddling>(
    :remove,
    :empty,
    :cut_short,
    :replace,
    :copy_exactly,
    :put_back(1),
    :remove_lock,
    :remove_folder,
    :block_folder,
  )
  var steps: List<Step> = [:press(:swing), :meddle(meddling)]
  if each(true, false) { steps.push(:press(:next)) }
  check_sitting(steps, each(Leaving.all), is_resumed: false)
}
