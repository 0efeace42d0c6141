import ../rules/dig { Dig, Planet }
import ../rules/flight { Throw }
import ../rules/treasure { Kind }
import ../samples { Steps, shot }
import ../worlds/atlas

fn play_all(edit logbook: Logbook, moves: [Move]) {
  for move in moves { logbook.play(move, logbook.turn) }
}

test "only a final purse counts toward the best, and a worse one leaves it alone" {
  var logbook = Logbook()
  win = Move.throw(shot(103, -60, 50, 9500))
  play_all(edit logbook, [:begin(9), win, :begin(9)])
  expect logbook.best == 0
  play_all(edit logbook, [win, :fly_on, :fly_on, :fly_on, :fly_on, :fly_on])
  expect logbook.best == 285
  play_all(edit logbook, [:begin(9), :fly_on, :fly_on, :fly_on, :fly_on, :fly_on])
  expect logbook.best == 285 and logbook.expedition?.purse == 200
}

test "a tab that has missed any move but aiming can make none of its own" {
  missed = each(Move.begin(9), Move.throw(shot(0, 0, 0, 1000)), Move.fly_on)
  late = each(
    Move.begin(10),
    Move.aim(shot(1, 2, 3, 4000)),
    Move.throw(shot(1, 2, 3, 4000)),
    Move.fly_on,
  )
  var logbook = Logbook()
  play_all(edit logbook, [:begin(9)])
  seen_turn = logbook.turn
  play_all(edit logbook, [missed])
  saved = json.encode(logbook)
  logbook.play(late, seen_turn)
  expect json.encode(logbook) == saved
}

// An expedition's rules, written plainly, with nothing saved.
type Model {
  number: Int,
  planet: Planet,
  purse: Int = 200,
  flights: Int = 0,
  is_over: Bool = false,
}

table model_worth(kind: Kind) -> Int {
  :pearl => 40
  :ruby  => 60
  else   => 100
}

fn Model.throw(edit self, throw: Throw, wanted: Int) {
  if @is_over or @planet.treasures.is_empty() { return }
  var units = wanted
  while units / 100 > @purse { units -= 500 }
  var dig = Dig(Planet { ..@planet, units }, throw)
  while dig.phase != :over { dig.advance() }
  @purse -= units / 100
  for treasure in dig.treasures {
    if treasure.fate is :recovered(_) { @purse += model_worth(treasure.kind) }
  }

  @planet.ground = dig.ground
  @planet.treasures = dig.treasures.filter(treasure => treasure.fate is :stranded(_))
  @is_over = @purse < 10
}

fn Model.fly_on(edit self) {
  if @is_over or @flights == 4 {
    @is_over = true
  } else {
    @flights += 1
    @planet = atlas.level(@number + @flights).planet
  }
}

// Few random throws bring anything up, so some are near the planet's winning one.
type Step = anywhere(Throw, Steps) | nearly_winning(i8, Steps) | fly_on

test "a logbook that's saved after every move agrees with a plain model" (
  offset: u8,
  steps: [Step; 10],
) {
  set_time_limit(5m)
  number = 9 + Int(offset)
  var model = Model { number, planet: atlas.level(number).planet }, logbook = Logbook()
  play_all(edit logbook, [:begin(number)])
  for step in steps {
    move: Move = match step {
      :anywhere(throw, count) => :throw(Shot { throw, size: 500 * count })
      :nearly_winning(miss, count) => {
        throw = atlas.level(number + model.flights).recipe.solution
        :throw(
          shot((throw.stand + miss % 4).floor_mod(360), throw.angle, throw.strength, 500 * count)
        )
      }
      :fly_on => :fly_on
    }

    if move is :throw(next) { model.throw(next.throw, next.size) } else { model.fly_on() }
    play_all(edit logbook, [move])
    logbook = json.decode<Logbook>(json.encode(logbook))
    kept = logbook.expedition else panic("it has begun")
    expect (kept.purse, kept.stage == :over) == (model.purse, model.is_over)
    expect kept.planet_number() == number + model.flights
    expect kept.mine.ground.differences_from(model.planet.ground) == []
    expect kept.mine.planet(1000).treasures.map(it => it.home)
      == model.planet.treasures.map(it => it.home)
    expect logbook.best == if model.is_over { model.purse } else { 0 }
  }
}
