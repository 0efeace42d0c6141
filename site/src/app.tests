import test_tabs { TestColor, wait }
import ./probes { color_at, expect_picture_of, is_ruby_red, looks_like, open_game, throw_and_skip }
import ./rules/flight { Throw, bearing, nearest_spot }
import ./samples { first_dig }
import ./worlds/charted

with test_tabs

test "the picture shows the planet, then the tunnels that were dug, and then the planet again" {
  set_time_limit(120s)
  planet = charted.recipes[0].level().planet
  tab = open_game()
  expect_picture_of(tab, planet.ground)

  tab.click("Throw the drop")
  wait(16s)
  expect_picture_of(tab, first_dig().ground)

  tab.click("Aim again")
  wait(500ms)
  expect_picture_of(tab, planet.ground)
}

test "the drop is drawn in the chemist's hand until it's thrown, and then it digs" {
  tab = open_game()
  expect color_at(tab, "figures", 0, -93).g == 255 and looks_like(tab, 7, -80) == "chalk"
  tab.click("Throw the drop")
  wait(1s)
  expect color_at(tab, "figures", 0, -93).a == 0 and looks_like(tab, 7, -80) == "water"
}

test "a recovered treasure leaves its cave for the sky, and a lost one leaves a cross" {
  [ruby, pearl] = charted.recipes[0].level().planet.treasures else panic("Pebble has two treasures")
  tab = open_game()
  expect is_ruby_red(color_at(tab, "figures", ruby.home.x, ruby.home.y))
  expect color_at(tab, "figures", pearl.home.x, pearl.home.y).g > 230

  throw_and_skip(tab)
  wait(2s)
  expect not is_ruby_red(color_at(tab, "figures", ruby.home.x, ruby.home.y))
  expect color_at(tab, "figures", pearl.home.x, pearl.home.y)
    == TestColor { r: 255, g: 107, b: 122, a: 255 }

  // The tunnel's mouth is just clockwise of the chemist, who's at the top.
  expect List
    .filled_by(8, step => nearest_spot(bearing(F64(6 + step)) * 97.0))
    .any(spot => { is_ruby_red(color_at(tab, "figures", spot.x, spot.y)) })
}

test "the sound stays off after a reload" {
  tab = open_game()
  tab.click("Turn the sound off")
  tab.reload()
  expect tab.is_visible("Turn the sound on")
}

test "random clicks and keys never break the page" {
  set_time_limit(3m)
  open_game().run_random_steps(60)
}
