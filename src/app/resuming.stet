// Turning play into a save, and a save back into play.
part of app

// Says that a save has the level that the player is on, what they hold, and just their levels.
pub spec fn App.is_saved_as(self, saved: Save) -> Bool {
  saved.current == @progress.game.level.number
    and saved.grip == @grip
    and (saved.levels.get(saved.current) is some(here) and @progress.is_saved_as(here))
    and (every number, left in @set_aside {
      saved.levels.get(number) is some(each) and left.is_saved_as(each)
    })
    and every number, _ in saved.levels { number == saved.current or @set_aside.has(number) }
}

// Says that each level is the one that its number gives. Only tests make others.
pub spec fn App.has_generated_levels(self) -> Bool {
  identical(@progress.game.level, level.generate(@progress.game.level.number))
    and every number, left in @set_aside { identical(left.game.level, level.generate(number)) }
}

pub fn App.saved(self) -> Save {
  claim @is_saved_as(result)

  var levels = Map<level.Number, SavedLevel>()
  for number, left in @set_aside { levels[number] = left.saved() }
  levels[@progress.game.level.number] = @progress.saved()
  Save { current: @progress.game.level.number, grip: @grip, levels }
}

// Returns none if the save has something that the rules don't allow.
pub fn App.resume(saved: Save) -> App? {
  claim if result is some(app) { app.has_generated_levels() }

  // Quitting and starting again leaves every level's game, kept attempt and best as they were.
  claim every original: App {
    if original.has_generated_levels() and original.is_saved_as(saved) {
      result is some(app)
        and app.has_same_progress_as(original)
        and app.progress.game.level.number == original.progress.game.level.number
        and app.grip == original.grip
    }
  }

  var set_aside = Map<level.Number, Frozen<Progress>>()
  for number, each in saved.levels {
    invariant every done, left in set_aside {
      left.game.level.number == done and identical(left.game.level, level.generate(done))
    }

    invariant every done: level.Number {
      set_aside.has(done) == (saved.levels.has(done) and not _rest.has(done))
    }

    invariant every original: App {
      if original.has_generated_levels() and original.is_saved_as(saved) {
        every done, left in set_aside {
          identical(
            left.value,
            if done == saved.current { original.progress } else { original.set_aside[done].value },
          )
        }
      }
    }

    set_aside[number] = Frozen.of(try Progress.resume(level.generate(number), each))
  }

  progress = (try set_aside.swap_remove(saved.current)).into_owned()
  if not progress.game.camp.has_hinge(saved.grip) { return none }
  App { progress, grip: saved.grip, set_aside }
}
