// The crossings that were laid out by hand, in the order that they teach the game.
import ./aim { Aim }
import ./crossing { Crossing, side_at }
import ./forest { Forest, Thicket }
import ./limb { Bark, Kilograms, Limb }
import ./point { at }

pub fn limb(x: F64, y: F64, holds: Kilograms, bark: Bark) -> Limb {
  Limb { center: at(x, y), holds, bark, side: side_at(x) }
}

fn leaves(x: F64, y: F64, radius: F64) -> Thicket { Thicket { center: at(x, y), radius } }

pub const trail: List<Crossing> = [
  Crossing {
    name: "First Light",
    brief: "The figs are ripe across the road. Throw the cord over a limb of each tree.",
    species: :tamarin,
    sky: :dawn,
    forest: Forest {
      limbs: [
        limb(14.5, 11.5, 10, :smooth),
        limb(25.0, 11.0, 10, :smooth),
        limb(34.0, 9.5, 8, :smooth),
      ],
    },
    solution: Aim { weight: :lime, angle: 56, power: 92 },
  },
  Crossing {
    name: "Moss Hollow",
    brief: "Moss grips a cord. It takes a heavy weight to drag one over these limbs.",
    species: :capuchin,
    sky: :mist,
    forest: Forest {
      limbs: [
        limb(12.8, 10.5, 9, :rough),
        limb(17.0, 12.5, 7, :mossy),
        limb(24.5, 11.5, 8, :mossy),
        limb(33.5, 10.0, 9, :mossy),
      ],
    },
    solution: Aim { weight: :mango, angle: 57, power: 90 },
  },
  Crossing {
    name: "Deadwood Bend",
    brief: "The cracked limbs won't hold a howler. Go far enough, but no farther.",
    species: :howler,
    sky: :noon,
    forest: Forest {
      limbs: [
        limb(14.0, 13.0, 11, :rough),
        limb(17.0, 10.0, 3, :smooth),
        limb(23.0, 11.0, 4, :rough),
        limb(27.0, 13.0, 9, :smooth),
        limb(32.8, 11.5, 2, :rough),
        limb(35.0, 16.0, 3, :smooth),
      ],
    },
    solution: Aim { weight: :lime, angle: 64, power: 90 },
  },
  Crossing {
    name: "The Two Forks",
    brief: "Each sound limb has a rotten one above it. Thread the weight through both forks.",
    species: :capuchin,
    sky: :dusk,
    forest: Forest {
      limbs: [
        limb(13.5, 12.5, 8, :rough),
        limb(13.0, 16.2, 2, :smooth),
        limb(17.0, 9.5, 3, :mossy),
        limb(26.0, 12.0, 9, :rough),
        limb(26.8, 15.4, 1, :rough),
        limb(34.0, 13.5, 3, :smooth),
      ],
    },
    solution: Aim { weight: :mango, angle: 59, power: 91 },
  },
  Crossing {
    name: "The Giants",
    brief: "Only the highest limbs are sound, and a heavy weight will fall short of them.",
    species: :spider_monkey,
    sky: :dawn,
    forest: Forest {
      limbs: [
        limb(13.0, 11.0, 5, :mossy),
        limb(16.5, 14.5, 6, :rough),
        limb(16.0, 18.8, 12, :smooth),
        limb(23.2, 14.0, 4, :mossy),
        limb(26.5, 19.0, 11, :smooth),
        limb(24.5, 9.5, 7, :rough),
        limb(36.0, 18.5, 3, :rough),
      ],
    },
    solution: Aim { weight: :pebble, angle: 67, power: 93 },
  },
  Crossing {
    name: "Green Curtain",
    brief: "Thick leaves slow a weight, and a light one most of all. Punch through, or go around.",
    species: :howler,
    sky: :noon,
    forest: Forest {
      limbs: [
        limb(13.0, 12.0, 10, :rough),
        limb(14.0, 18.5, 3, :smooth),
        limb(7.0, 16.0, 4, :rough),
        limb(25.0, 11.5, 9, :rough),
        limb(27.0, 16.5, 5, :smooth),
        limb(33.0, 11.5, 4, :mossy),
      ],
      thickets: [leaves(17.5, 14.6, 2.4), leaves(22.8, 15.5, 2.0), leaves(8.5, 19.5, 2.0)],
    },
    solution: Aim { weight: :mango, angle: 58, power: 94 },
  },
  Crossing {
    name: "Windy Ridge",
    brief: "A headwind pours over the ridge. It keeps on pushing after the weight has peaked.",
    species: :spider_monkey,
    sky: :mist,
    forest: Forest {
      limbs: [
        limb(7.5, 14.5, 4, :rough),
        limb(14.0, 14.0, 12, :smooth),
        limb(17.2, 11.0, 6, :mossy),
        limb(16.0, 20.5, 3, :smooth),
        limb(23.0, 10.0, 5, :mossy),
        limb(25.5, 14.5, 10, :rough),
        limb(32.5, 9.5, 6, :rough),
        limb(28.0, 18.5, 2, :smooth),
      ],
      wind: -16,
    },
    solution: Aim { weight: :lime, angle: 61, power: 92 },
  },
  Crossing {
    name: "Night Shift",
    brief: "Night monkeys are light, so most limbs will do. But every limb that you cross costs you.",
    species: :night_monkey,
    sky: :night,
    forest: Forest {
      limbs: [
        limb(7.5, 8.8, 5, :mossy),
        limb(12.2, 13.8, 6, :mossy),
        limb(16.5, 15.5, 4, :rough),
        limb(13.5, 20.0, 1, :smooth),
        limb(22.8, 15.8, 5, :rough),
        limb(27.0, 14.0, 7, :mossy),
        limb(25.5, 20.0, 1, :smooth),
        limb(33.5, 11.0, 6, :mossy),
        limb(34.5, 15.5, 1, :rough),
      ],
      thickets: [leaves(34.5, 20.0, 2.0)],
    },
    solution: Aim { weight: :mango, angle: 66, power: 94 },
  },
  Crossing {
    name: "The Last Muriquis",
    brief: "They're the largest monkeys in the Americas, and few limbs here can carry one.",
    species: :muriqui,
    sky: :dusk,
    forest: Forest {
      limbs: [
        limb(6.5, 15.0, 5, :smooth),
        limb(12.5, 10.0, 8, :mossy),
        limb(14.0, 15.0, 15, :rough),
        limb(13.0, 19.5, 4, :smooth),
        limb(17.5, 12.0, 9, :rough),
        limb(22.8, 12.5, 10, :smooth),
        limb(24.0, 21.0, 6, :rough),
        limb(26.8, 15.0, 14, :rough),
        limb(32.8, 17.0, 7, :smooth),
        limb(34.5, 11.0, 11, :mossy),
      ],
      thickets: [leaves(23.0, 17.5, 1.6), leaves(7.0, 19.5, 2.0), leaves(35.5, 20.5, 2.0)],
      wind: 10,
    },
    solution: Aim { weight: :mango, angle: 65, power: 97 },
  },
]
