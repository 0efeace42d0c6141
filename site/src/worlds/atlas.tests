import crc
import ../rules/grid { Spot }
import ../rules/ground { Ground, extent }
import ../rules/shots { DropSize }
import ../samples { finished }
import ../state/link

test "every planet has treasures in sealed caves, and a throw that recovers them all" (
  number: PlanetNumber,
) {
  set_time_limit(120s)
  found = level(number)
  expect found.planet.treasures.size >= 2
  expect not found.planet.treasures.any(treasure => treasure.is_cave_open(found.planet.ground))
  expect burial.is_solved_by(found.planet, found.recipe.solution)
}

test "the dial can show every planet's own size" (number: PlanetNumber) {
  set_time_limit(120s)
  expect DropSize.of(level(number).planet.units) is not none
}

expect charted.recipes.all(recipe => DropSize.of(recipe.units) is not none)

test "a number always gives the same planet, and the next gives another" {
  expect level(9) == level(9)
  expect level(9).planet.ground != level(10).planet.ground
}

expect after(8) == 9 and after(last_number) == 1
expect is_charted(8) and not is_charted(9)

// A checksum of a whole ground, cell by cell.
fn fingerprint(ground: Ground) -> u32 {
  var sum: u32 = 0
  for y in -extent..=extent {
    for x in -extent..=extent { sum = crc.crc32(sum, ground.at(Spot { x, y }).name) }
  }

  sum
}

// All that a link relies on: the planet's name, drop and hint, and then checksums of its treasures,
// its ground, and the tunnels that the hinted throw digs.
fn portrait(number: PlanetNumber) -> Text {
  Level { recipe, planet } = level(number)
  dig = finished(planet, recipe.solution)
  treasures = planet.treasures.map(it => "{it.kind.name} {it.home.x},{it.home.y}").join(" ")
  sums = [crc.crc32(0, treasures), fingerprint(planet.ground), fingerprint(dig.ground)]
  "{recipe.name} {planet.units} {link.write_throw(recipe.solution)} {sums.map(sum => sum.hex(8)).join(" ")}"
}

// These were recorded from the published game. If one changes, so do the links that people have
// shared, so don't record them again unless that's meant. Planet 10's first recipe is rejected.
test portrait {
  1      => "Pebble 7500 3_45_50 46aa623f e22b1282 6ed51c6f"
  2      => "Dumpling 9000 70_-55_60 958ae5fb 9ea56ae1 22070395"
  3      => "Cannonball 6500 300_-68_78 873c2452 3ca21cc4 3501d0af"
  4      => "Thirst 7000 20_50_55 7774aff9 2e5bc844 aa5ea8ff"
  5      => "Whirligig 6500 160_10_35 afda1c59 5fc47de7 e7d4400c"
  6      => "King's Rest 11000 255_-60_62 d259feb3 475fe7cd 54bb9df5"
  7      => "Marble 9000 120_-72_75 bc5aa949 aed430be 72a4802e"
  8      => "Onion 12000 205_58_68 bd818ce1 0f21277f a009e0b4"
  9      => "Dizzy Button 9500 103_-60_50 1dcb7d7a 07617cb8 f29655ed"
  10     => "Forgotten Thimble 9500 204_-60_65 424c8090 121f4498 71b211f5"
  99_999 => "Damp Thimble 7000 202_-63_50 313bac62 d329ffb6 637406a2"
}

test "the next hundred planets, which take the inventor's rarer turns, are as they were too" {
  set_time_limit(120s)
  portraits = List.filled_by(100, i => portrait(11 + i))
  expect crc.crc32(0, portraits.join("\n")) == 0xfa73_7601
}
