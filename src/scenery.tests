import ./helpers { camp_with, pole_through }

const first = Swing { pole: 0, hinge: 3, side: :tail, turn: :clockwise }
const second = Swing { ..first, hinge: 4 }

fn bare_camp() -> Camp { camp_with([pole_through([(2, 4), (5, 4), (6, 4), (9, 4)])]) }

test "the route stays clear, and a swing the wrong way doesn't" (seed: Int) {
  var rng = random.new(seed)
  site = furnish(bare_camp(), [first, second], 6, edit rng) else panic("no room")
  expect site.obstacles.count((_, kind) => kind is :tree) == 6
  expect site.obstacles.count((_, kind) => kind is :cooler) == 2
  expect site.after(first).after(second).is_packed()
  expect bare_camp().after(first.reversed()) succeeds
  expect site.after(first.reversed()) fails camp.Blocked { .. }
}

test "it gives up if there's no room" {
  var rng = random.new(1)
  expect furnish(bare_camp(), [first, second], 100, edit rng) is none
}
