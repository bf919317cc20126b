// Which crossing a player is at. The numbered ones go on for ever, so the lessons are counted
// apart.
import ./crossing { Crossing }
import ./lessons { lessons }
import ./wild { crossing_at }

pub type Lesson = Int where 0 <= it < lessons.size

// Each is counted from 0.
pub type Stop = numbered(Size) | lesson(Lesson)

pub fn Stop.crossing(self) -> Crossing {
  match self {
    :numbered(position) => crossing_at(position)
    :lesson(index) => lessons[index]
  }
}

// What the page puts before its name.
pub fn Stop.label(self) -> Text {
  match self {
    :numbered(position) => "{position + 1}"
    :lesson(index) => "T{index + 1}"
  }
}
