// A line that's drawn along the timeline. Both flames and sketched swells are curves.
import json { Json }
import ./timeline { Step }

pub type Percent = Int where 0 <= it <= 100

pub data Point { step: Step, height: Percent }

pub data Curve is Json { heights: List<Percent> = [] }

// A curve lies at zero wherever nothing has been drawn.
pub fn Curve.at(self, step: Int) -> Percent { @heights.get(step) else 0 }

pub fn Curve.is_blank(self) -> Bool { @heights.all(height => height == 0) }

// Whether `after` ends at the pointer, and is as `before` was on both sides of the line.
pub spec fn is_redrawn(before: Curve, after: Curve, from: Point, to: Point) -> Bool {
  after.at(to.step) == to.height and every step: Int {
    min(from.step, to.step) <= step <= max(from.step, to.step) or after.at(step) == before.at(step)
  }
}

// Draws a straight line, so that a fast stroke leaves no gaps between the pointer's reports.
pub fn Curve.draw(edit self, from: Point, to: Point) {
  claim is_redrawn(old self, self, from, to)

  (first, last) = (min(from.step, to.step), max(from.step, to.step))
  while @heights.size <= last { @heights.push(0) }
  for step in first..=last { @heights[step] = height_between(from, to, step) }
}

fn height_between(from: Point, to: Point, step: Int) -> Percent {
  if from.step == to.step { return to.height }
  from.height + (to.height - from.height) * (step - from.step) / (to.step - from.step)
}

// The curve that joins these points with straight lines.
pub fn Curve.through(points: [Point]) -> Curve {
  var curve = Curve {}
  for i in 1..points.size { curve.draw(points[i - 1], points[i]) }
  curve
}
