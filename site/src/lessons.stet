// The crossings that teach tugging. They stand apart from the numbered ones.
import ./aim { Aim }
import ./crossing { Crossing }
import ./forest { Forest }
import ./trail { limb }

pub const lessons: List<Crossing> = [
  Crossing {
    name: "One Too Far",
    brief: "It's hard to stop short of the cracked limb. Throw past it, and then tug back.",
    species: :capuchin,
    sky: :dawn,
    forest: Forest {
      limbs: [
        limb(14.0, 11.5, 10, :smooth),
        limb(23.0, 11.5, 9, :smooth),
        limb(26.2, 10.5, 2, :rough),
      ],
    },
    solution: Aim { weight: :lime, angle: 60, power: 90 },
    then_tug: :lime,
  },
  Crossing {
    name: "Left Dangling",
    brief: "The moss will hold a light weight out of reach. Tug it back, and it has one limb fewer to beat.",
    species: :night_monkey,
    sky: :night,
    forest: Forest {
      limbs: [
        limb(16.0, 12.5, 1, :rough),
        limb(14.5, 20.0, 6, :smooth),
        limb(22.6, 18.0, 7, :smooth),
        limb(25.2, 16.0, 8, :mossy),
      ],
      wind: 14,
    },
    solution: Aim { weight: :lime, angle: 72, power: 97 },
    then_tug: :lime,
  },
  Crossing {
    name: "The Changeover",
    brief: "Only a light weight flies this high, and only a heavy one beats the moss. Change it before you tug.",
    species: :spider_monkey,
    sky: :dusk,
    forest: Forest {
      limbs: [
        limb(15.5, 12.0, 5, :rough),
        limb(16.5, 21.0, 12, :smooth),
        limb(23.5, 19.6, 11, :mossy),
        limb(26.7, 20.0, 3, :smooth),
      ],
    },
    solution: Aim { weight: :pebble, angle: 69, power: 96 },
    then_tug: :mango,
  },
]
