// The pillars and the barriers that stand on the platform.
import json { Json }
import ./units { Millimeters, Stretch }

pub table Kind | label: Str {
  pillar       | "Pillar"
  barrier      | "Barrier"
}

pub type Setback = Int where 0 <= it <= 5000

// It takes up the platform between `from` and `to`, and begins `setback` in from the edge.
pub data Obstacle { key id: Int, kind: Kind, from: Millimeters, to: Millimeters, setback: Setback }
  where from < to

pub Obstacle is Json

pub fn Obstacle.name(self) -> Text { "{@kind.label} {@id}" }

pub fn Obstacle.stretch(self) -> Stretch { Stretch { from: @from, to: @to } }

pub fn Obstacle.moved_to(self, next: Stretch) -> Obstacle {
  Obstacle { ..self, from: next.from, to: next.to }
}
