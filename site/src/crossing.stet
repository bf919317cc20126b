// A place where the road cuts the forest in two: one level of the game.
import ./aim { Aim }
import ./attempt { Attempt }
import ./forest { Forest }
import ./limb { Side }
import ./monkeys { Species }
import ./weight { Weight }

pub type Sky = dawn | noon | mist | dusk | night

pub const road_middle = 20.0

pub data Crossing {
  name: Text,
  brief: Text,
  species: Species,
  sky: Sky,
  forest: Forest,
  // A throw that works, which the crew's chief shows to a player who's stuck.
  solution: Aim,
  // If that throw needs a tug to finish it, the weight that has to go up.
  then_tug: Weight? = none,
}

pub fn Crossing.attempt(self, aim: Aim) -> Attempt { Attempt(@forest, @species, aim) }

// Which side of the road a place is on, if it's this far across the forest.
pub fn side_at(x: F64) -> Side {
  if x < road_middle { :near } else { :far }
}

// How far across the forest each tree stands.
pub table trunk_x(side: Side) -> F64 {
  :near => 10.0
  :far  => 30.0
}
