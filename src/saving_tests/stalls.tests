// Drawn spells of play on a disk that stalls, with "Not saved" checked against what the file holds.
import extra/tui
import server/scenarios { set_disk_fault, wait }
import ./machine { at_home, games_save }

with scenarios

const tick = 150ms

// A stretch of play, in which there's a swing at every tick or at none.
data Spell { ticks: Ticks, is_playing: Bool, is_stalled: Bool }
type Ticks = Int where 1 <= it <= 16
type Spells = List<Spell> where it.size <= 5

// Checks the screen against the file at every tick. Each swing adds a move, so the file's count
// says which of them are unwritten.
fn check_warnings(spells: [Spell]) {
  at_home(() => {
    player = games_save.begin("Moves        0")
    wait(1s)
    var ages = List<Duration>(), may_warn = false, healthy_for = 0s
    var pane = tui.Pane.new(80, 24, 0), drawn = 0
    for spell in spells {
      set_disk_fault(if spell.is_stalled { :stalled("games") } else { :ok }, optional: true)
      for _ in 0..spell.ticks {
        if spell.is_playing {
          player.type_text(if ages.size % 2 == 0 { "d" } else { "a" })
          ages.push(0s)
        }

        wait(tick)
        for edit age in ages { age += tick }
        healthy_for = if spell.is_stalled { 0s } else { healthy_for + tick }

        output = player.terminal_output()
        _ = pane.push(output.bytes[drawn..])
        drawn = output.size
        shown = pane.frame(0).text()
        expect shown.contains("Moves        {ages.size}\n")
        is_warned = shown.contains("Not saved")
        oldest_unwritten = ages.get(games_save.level_1_moves())
        is_overdue = oldest_unwritten is some(age) and age >= 2s
        if oldest_unwritten is none or healthy_for >= 2s { may_warn = false }
        if is_overdue { expect is_warned } else if not may_warn { expect not is_warned }

        // A change that's nearly due may be written late, between this tick and the next.
        may_warn = is_warned or oldest_unwritten is some(age) and age + tick >= 2s
      }
    }
  })
}

test "whenever the disk stalls, Not saved shows once a change is two seconds old, and no sooner" (
  spells: Spells,
) {
  set_time_limit(120s)
  check_warnings(spells)
}

test "Not saved comes and goes on time, whether or not play goes on during a stall and after it" {
  set_time_limit(120s)
  check_warnings([
    Spell { ticks: each(1, 2), is_playing: true, is_stalled: each(true, false) },
    Spell { ticks: each<Ticks>(10, 16), is_playing: each(true, false), is_stalled: true },
    Spell { ticks: 16, is_playing: each(true, false), is_stalled: false },
  ])
}
