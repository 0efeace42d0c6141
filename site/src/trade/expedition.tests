import ../samples { costly_shot, shot }

fn throw_at(edit expedition: Expedition, next: Shot) {
  expedition.aim(next)
  expedition.throw()
}

test "the size falls to what the purse can afford, and an empty purse ends the expedition" {
  var expedition = Expedition(9)
  throw_at(edit expedition, costly_shot)
  expect (expedition.purse, expedition.dials.size) == (80, 8000)
  throw_at(edit expedition, shot(240, -80, 80, 12_000))
  expect expedition.stage == :over and expedition.purse == 0
  expect expedition.accounts()
    == [Account { planet: "Dizzy Button", drops: 2, spending: 200, sales: 0 }]
}

test "a sale rescues a purse that was spent, and the next planet's drop is one that it can pay for" {
  var expedition = Expedition(9)
  throw_at(edit expedition, costly_shot)
  throw_at(edit expedition, shot(0, 45, 50, 8000))
  expect expedition.stage == :dug and expedition.purse == 40
  expedition.fly_on()
  expect expedition.mine.name == "Forgotten Thimble" and expedition.dials == shot(0, 45, 50, 4000)
}

test "10 coins are enough to go on with, and 5 aren't" {
  (size, purse, stage) = each((7000, 10, Stage.dug), (7500, 5, Stage.over))
  var expedition = Expedition(9)
  throw_at(edit expedition, costly_shot)
  throw_at(edit expedition, shot(240, -80, 80, size))
  expect (expedition.purse, expedition.stage) == (purse, stage)
}

test "no drop is sold where no treasure is left" {
  var expedition = Expedition(9)
  throw_at(edit expedition, shot(103, -60, 50, 9500))
  throw_at(edit expedition, shot(0, 0, 0, 1000))
  expect expedition.purse == 285 and expedition.mine.drops == [9500]
}

test "the last expedition ends on leaving the last planet that there is" {
  var expedition = Expedition(99_995)
  for _ in 0..4 { expedition.fly_on() }
  expect expedition.stage == :aiming and expedition.mine.name == "Damp Thimble"
  expedition.fly_on()
  expect expedition.stage == :over and expedition.accounts().size == 5 and expedition.purse == 200
}

test "a saved expedition whose purse doesn't add up can't be read" {
  saved = json.encode(Expedition(9))
  expect json.try_decode<Expedition>(saved)?.purse == 200
  expect json.try_decode<Expedition>(saved.replace(`"purse":200`, `"purse":900`)) is none
}
