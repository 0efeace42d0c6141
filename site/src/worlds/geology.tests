import ../rules/grid { Spot }

const onion = Geology {
  seed: 1,
  layers: [Layer { rock: :iron, radius: 20.0 }, Layer { rock: :clay, radius: 50.0 }],
  springs: [Spring { bearing: 350.0, span: 60.0, radius: 70.0 }],
}

test "the layers go from the center out to the sky" {
  ground = onion.ground()
  cells = [0, 35, 70, 84, 85].map(y => ground.at(Spot { x: 0, y }))
  expect cells == [Cell.iron, :clay, :chalk, :chalk, :sky]
}

test "a spring can lie across the top of the planet, where the bearings start again" {
  ground = onion.ground()
  expect ground.at(Spot { x: -12, y: -69 }) == :water and ground.at(Spot { x: 6, y: -70 }) == :water
  expect ground.at(Spot { x: 35, y: -61 }) == :chalk
}
