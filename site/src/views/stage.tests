import test_tabs { BrowserTab, TestColor, becomes_true, css, wait }
import vectors { vec2 }
import ../paint/perches
import ../probes {
  color_at, expect_picture_of, is_ruby_red, ledger, looks_like, open_game, pixel_of, remarks,
  set_dials, tag_of, throw_and_skip,
}
import ../rules/dig { Mark }
import ../rules/flight { Throw, Vector, bearing, center_of, nearest_spot }
import ../rules/grid { Disc }
import ../rules/treasure { Kind }
import ../samples { finished, first_dig }
import ../worlds/atlas
import ../worlds/charted

with test_tabs

test "the picture shows the planet, then the tunnels that were dug, and then the planet again" {
  set_time_limit(120s)
  planet = charted.recipes[0].level().planet
  tab = open_game()
  expect_picture_of(tab, planet.ground)

  tab.click("Throw the drop")
  wait(16s)
  expect_picture_of(tab, first_dig().ground)

  tab.click("Aim again")
  wait(500ms)
  expect_picture_of(tab, planet.ground)
}

test "the drop is drawn in the chemist's hand until it's thrown, and then it digs" {
  tab = open_game()
  expect color_at(tab, "figures", 0, -93).g == 255 and looks_like(tab, 7, -80) == "chalk"
  tab.click("Throw the drop")
  wait(1s)
  expect color_at(tab, "figures", 0, -93).a == 0 and looks_like(tab, 7, -80) == "water"
}

test "a recovered treasure leaves its cave for the sky, and a lost one leaves a cross" {
  [ruby, pearl] = charted.recipes[0].level().planet.treasures else panic("Pebble has two treasures")
  tab = open_game()
  expect is_ruby_red(color_at(tab, "figures", ruby.home.x, ruby.home.y))
  expect color_at(tab, "figures", pearl.home.x, pearl.home.y).g > 230

  throw_and_skip(tab)
  wait(2s)
  expect not is_ruby_red(color_at(tab, "figures", ruby.home.x, ruby.home.y))
  expect color_at(tab, "figures", pearl.home.x, pearl.home.y)
    == TestColor { r: 255, g: 107, b: 122, a: 255 }

  // The tunnel's mouth is just clockwise of the chemist, who's at the top.
  expect List
    .filled_by(8, step => nearest_spot(bearing(F64(6 + step)) * 97.0))
    .any(spot => { is_ruby_red(color_at(tab, "figures", spot.x, spot.y)) })
}

// A thin line can pass between the centers of cells, so this looks at the neighbors too.
fn is_marked(tab: BrowserTab, mark: Mark) -> Bool {
  Disc { center: nearest_spot(mark.position), reach: 2 }.spots()
    .any(spot => { color_at(tab, "figures", spot.x, spot.y).a > 0 })
}

test "the forecast is drawn along the drop's real path, and leaves out its end" {
  trail = first_dig().trail
  tab = open_game()
  for tick in [150, 350, 500, 700, 850] { expect is_marked(tab, trail[tick]) }
  expect not is_marked(tab, trail[trail.size - 150])
}

test "after a throw, the whole of its path stays on the planet to aim by" {
  trail = first_dig().trail
  tab = open_game()
  throw_and_skip(tab)
  tab.click("Aim again")
  wait(500ms)
  expect is_marked(tab, trail[trail.size - 150])

  // It doesn't outlast a visit to another planet.
  tab.click("Dumpling, best 0 of 3")
  tab.click("Pebble, best 1 of 2")
  wait(500ms)
  expect not is_marked(tab, trail[trail.size - 150])
}

test "a rising treasure is drawn on its passage, as far along as it has had time to go" {
  set_time_limit(120s)
  :recovered(route) = first_dig().treasures[0].fate else panic("the first throw wins the ruby")
  tab = open_game()
  tab.click("Throw the drop")
  expect becomes_true(20s, () => remarks(tab)[0] == "Floating up")
  wait(1s)

  // It rises 50 cells a second, and a frame here is a quarter of a second.
  seen = route.find_where(spot => is_ruby_red(color_at(tab, "figures", spot.x, spot.y))) else 0
  expect 35 <= seen <= 65
}

test "a cave that will open has a green ring, and one that will only crack an amber one" {
  (address, color) = each(
    ("/?throw=0_45_50", TestColor { r: 141, g: 240, b: 60, a: 255 }),
    ("/?throw=353_45_50", TestColor { r: 255, g: 176, b: 32, a: 255 }),
  )
  [ruby, pearl] = charted.recipes[0].level().planet.treasures else panic("Pebble has two treasures")
  tab = open_game(address: address)
  expect color_at(tab, "figures", ruby.home.x + 8, ruby.home.y + 2) == color

  // The forecast doesn't reach the pearl.
  expect color_at(tab, "figures", pearl.home.x - 7, pearl.home.y - 2).a < 255
}

test "a cave that will open with no water has a dashed violet ring, and no green one" {
  tab = open_game(address: "/?planet=6&throw=250_-58_62")
  for index in [0, 2] {
    expect remarks(tab)[index] == "Will open, no water so far"
    treasure = charted.recipes[5].level().planet.treasures[index]
    radius = F64(treasure.kind.cave_reach).sqrt() + 1.2
    ring = List.filled_by(32, step => {
      point = center_of(treasure.home) + bearing(11.25 * F64(step)) * radius
      (left, top) = pixel_of(tab, point.x, point.y)
      tab.color_at(css("canvas.figures"), left, top)
    })

    expect 12 <= ring.count(color => color == TestColor { r: 178, g: 102, b: 255, a: 255 }) <= 24
    expect not ring.has(TestColor { r: 141, g: 240, b: 60, a: 255 })
  }
}

test "treasures of one kind have the notebook's numbers in the picture, and a lone one has none" {
  treasures = charted.recipes[2].level().planet.treasures
  tab = open_game(address: "/?planet=3&throw=0_0_0")
  expect treasures.map(treasure => tag_of(tab, treasure)) == [some(1), some(2), none]
  throw_and_skip(tab)
  wait(2s)
  expect treasures.map(treasure => tag_of(tab, treasure)) == [some(1), some(2), none]
}

// The solid colors on a small circle, which stays inside a figure as that bobs.
fn colors_round(tab: BrowserTab, center: Vector, radius: F64) -> List<TestColor> {
  List
    .filled_by(6, step => {
      point = center + bearing(60.0 * F64(step) + 30.0) * radius
      (left, top) = pixel_of(tab, point.x, point.y)
      tab.color_at(css("canvas.figures"), left, top)
    })
    .filter(color => color.a == 255)
}

fn is_color_of(kind: Kind, color: TestColor) -> Bool {
  match kind {
    :pearl => color.r > 240 and color.b > 240
    :ruby => is_ruby_red(color)
    :ammonite => color.g > color.r + 60
    :crown => color.r > 240 and color.g > 180 and color.b < 100
  }
}

test "every recovered treasure and its number is seen in the sky, whether watched or skipped" {
  set_time_limit(4m)
  (address, number, throw) = each(
    ("/?planet=357", 357, Throw { stand: 145, angle: -58, strength: 67 }),
    ("/?planet=7", 7, Throw { stand: 120, angle: -72, strength: 75 }),
    ("/?planet=8", 8, Throw { stand: 205, angle: 58, strength: 68 }),
    ("/?expedition=357", 357, Throw { stand: 145, angle: -58, strength: 67 }),
  )
  planet = atlas.level(number).planet
  dig = finished(planet, throw)
  tab = open_game(address: address)
  set_dials(tab, throw)
  tab.type("Size", "{planet.units}")
  tab.click("Throw the drop")
  if each(true, false) { tab.click("Skip to the end") }
  expect becomes_true(1m, () => not tab.is_visible("Skip to the end"))
  wait(1500ms)
  if number == 357 {
    expect ledger(tab)[1..4] == ["1 wasted", "3,179 cells", "2,410 cells"]
  }

  for index, place in perches.places(dig.treasures, throw) {
    treasure = dig.treasures[index]
    expect colors_round(tab, place, 1.2).count(color => is_color_of(treasure.kind, color)) >= 2
    tag = place + vec2(0.7, -0.7) * (F64(treasure.kind.reach).sqrt() + 5.0)
    has_tag = colors_round(tab, tag, 2.3).count(color => color.r == 255 and color.b == 255) >= 2
    expect has_tag == (treasure.number_among(planet.treasures) is not none)
  }
}
