import ./helpers { at, camp_with, pole_through }

fn drawn(site: Camp, grip: Grip?) -> Frame {
  var frame = Frame.new(size(site))
  draw(edit frame, site, grip)
  frame
}

test "it draws the fence, the bag, the obstacles and the poles" {
  var site = camp_with(
    [pole_through([(2, 4), (5, 4), (8, 4), (8, 2)]), pole_through([(3, 8), (3, 7), (6, 7)])],
    [at(1, 1)],
  )
  for square in [at(9, 7), at(10, 7)] { site.add_obstacle(square, :cooler) }
  expect drawn(site, Grip { pole: 0, hinge: 3, side: :tail }).text().trim_end() == """
    ▒▒▒▒▒▒▒▒▒▒▒▒▒▒▒▒▒▒▒▒▒▒▒▒▒▒▒▒
    ▒▒· · · · · · · · · · · · ▒▒
    ▒▒· /\\· · · · · · · · · · ▒▒
    ▒▒· · · · · · · · ╥ · · · ▒▒
    ▒▒· ╭╌╌╌╌╌╌╌╌╌╮ · ║ · · · ▒▒
    ▒▒· ╎ ┝━━━━━●═════╝ · · · ▒▒
    ▒▒· ╎ · · · · ╎ · · · · · ▒▒
    ▒▒· ╰╌╌╌╌╌╌╌╌╌╯ · · · · · ▒▒
    ▒▒· · · ┏━━━━━┥ · · [==]· ▒▒
    ▒▒· · · ┸ · · · · · · · · ▒▒
    ▒▒· · · · · · · · · · · · ▒▒
    ▒▒▒▒▒▒▒▒▒▒▒▒▒▒▒▒▒▒▒▒▒▒▒▒▒▒▒▒
    """
}
