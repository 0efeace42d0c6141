// The planets that were designed by hand, in the order that they're played.
import ../rules/flight { Throw }
import ./geology { Geology, Layer, Spring }
import ./recipe { Recipe }

fn iron(radius: F64) -> Layer { Layer { rock: :iron, radius } }
fn clay(radius: F64) -> Layer { Layer { rock: :clay, radius } }
fn chalk(radius: F64) -> Layer { Layer { rock: :chalk, radius } }
fn spring(bearing: F64, span: F64, radius: F64) -> Spring { Spring { bearing, span, radius } }

pub const recipes: List<Recipe> = [
  Recipe {
    name: "Pebble",
    blurb: "You have one drop of universal solvent. Nick each cave without touching its treasure, and groundwater will float it up.",
    hue: 105,
    geology: Geology {
      seed: 3,
      layers: [iron(13.0), clay(42.0)],
      springs: [spring(0.0, 90.0, 72.0), spring(130.0, 60.0, 73.0), spring(235.0, 60.0, 72.0)],
      lumps: 0.45,
    },
    spin: -0.0004,
    units: 7500,
    treasures: [:ruby, :pearl],
    solution: Throw { stand: 3, angle: 45, strength: 50 },
  },
  Recipe {
    name: "Dumpling",
    blurb: "Nearly all clay, which drags at the drop. Expect short petals.",
    hue: 70,
    geology: Geology {
      seed: 16,
      layers: [chalk(24.0), clay(66.0)],
      springs: [spring(60.0, 100.0, 74.0), spring(240.0, 100.0, 74.0)],
      folding: 8.0,
    },
    spin: 0.0004,
    units: 9000,
    treasures: [:ammonite, :ruby, :pearl],
    solution: Throw { stand: 70, angle: -55, strength: 60 },
  },
  Recipe {
    name: "Cannonball",
    blurb: "Iron costs five times what chalk does. Go round the core if you can.",
    hue: 160,
    geology: Geology {
      seed: 3,
      layers: [iron(32.0), clay(42.0)],
      springs: [spring(320.0, 80.0, 70.0), spring(150.0, 90.0, 68.0)],
      folding: 4.0,
      lumps: 0.4,
    },
    spin: 0.0003,
    units: 6500,
    treasures: [:ruby, :ruby, :pearl],
    solution: Throw { stand: 300, angle: -68, strength: 78 },
  },
  Recipe {
    name: "Thirst",
    blurb: "It has one small spring. Miss that, and nothing floats.",
    hue: 38,
    geology: Geology {
      seed: 4,
      layers: [iron(10.0), clay(30.0)],
      springs: [spring(215.0, 24.0, 66.0)],
      lumps: 0.7,
    },
    spin: -0.0005,
    units: 7000,
    treasures: [:ammonite, :ruby, :pearl],
    solution: Throw { stand: 20, angle: 50, strength: 55 },
  },
  Recipe {
    name: "Whirligig",
    blurb: "It spins so fast that petals turn into stars.",
    hue: 290,
    geology: Geology {
      seed: 5,
      layers: [iron(12.0), chalk(26.0), clay(40.0)],
      springs: [spring(30.0, 50.0, 70.0), spring(150.0, 50.0, 70.0), spring(270.0, 50.0, 70.0)],
      folding: 3.0,
    },
    spin: -0.0026,
    units: 6500,
    treasures: [:ammonite, :ruby, :pearl, :pearl],
    solution: Throw { stand: 160, angle: 10, strength: 35 },
  },
  Recipe {
    name: "King's Rest",
    blurb: "A crown needs a tunnel nine cells wide, so reach it while the drop is still fat.",
    hue: 335,
    geology: Geology {
      seed: 11,
      layers: [iron(18.0), clay(50.0)],
      springs: [spring(100.0, 70.0, 72.0), spring(280.0, 70.0, 72.0)],
      lumps: 0.5,
      veins: 0.5,
    },
    spin: 0.0005,
    units: 11_000,
    treasures: [:crown, :ammonite, :ruby, :pearl],
    solution: Throw { stand: 255, angle: -60, strength: 62 },
  },
  Recipe {
    name: "Marble",
    blurb: "Veins of iron run all through it, and each one takes a bite out of the drop.",
    hue: 195,
    geology: Geology {
      seed: 7,
      layers: [clay(22.0)],
      springs: [spring(10.0, 60.0, 68.0), spring(200.0, 70.0, 50.0)],
      lumps: 0.55,
      veins: 1.0,
    },
    spin: 0.0022,
    units: 9000,
    treasures: [:ammonite, :ruby, :ruby, :pearl],
    solution: Throw { stand: 120, angle: -72, strength: 75 },
  },
  Recipe {
    name: "Onion",
    blurb: "Layer upon layer, five treasures, and still only one drop.",
    hue: 130,
    geology: Geology {
      seed: 10,
      layers: [iron(9.0), clay(22.0), chalk(34.0), iron(38.0), clay(50.0), chalk(62.0), clay(69.0)],
      springs: [spring(45.0, 50.0, 76.0), spring(225.0, 50.0, 57.0)],
      folding: 3.0,
    },
    spin: -0.0004,
    units: 12_000,
    treasures: [:crown, :ammonite, :ruby, :pearl, :pearl],
    solution: Throw { stand: 205, angle: 58, strength: 68 },
  },
]
