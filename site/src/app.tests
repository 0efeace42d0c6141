import test_tabs
import ./probes { open_game }

with test_tabs

test "the sound stays off after a reload" {
  tab = open_game()
  tab.click("Turn the sound off")
  tab.reload()
  expect tab.is_visible("Turn the sound on")
}

test "random clicks and keys never break the page" {
  set_time_limit(3m)
  open_game().run_random_steps(60)
}
