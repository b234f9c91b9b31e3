// What the observer has to work within, and what that means for one more exposure.
import ./sky { Exposure, Millis, Rect, Survey }

pub const max_slew = 1_000_000_000

// How many pixels the telescope moves in a second.
pub type Slew = Int where 1 <= it <= max_slew

// The share of the target that has to reach the depth, in hundredths of a percent.
pub type Goal = Int where 1 <= it <= 10_000

// How people write a goal. Its `units` are hundredths of a percent.
pub type Percent = Decimal(2)

pub data Constraints {
  night: Millis? = none,
  readout: Millis? = none,
  slew: Slew? = none,
  goal: Goal? = none,
}

pub fn Constraints.is_empty(self) -> Bool {
  claim result == (@night is none and @readout is none and @slew is none and @goal is none)

  self == Constraints {}
}

// The time between the end of the exposures in `before` and the start of `next`.
pub spec fn Constraints.wait_between(self, before: [Exposure], next: Exposure) -> Int {
  readout = @readout else 0
  slew = @slew else return readout
  last = before.last() else return readout
  pixels = max(max(next.dx - last.dx, last.dx - next.dx), max(next.dy - last.dy, last.dy - next.dy))
  max(readout, (1000 * pixels + slew - 1) / slew)
}

// The telescope is still at the shift of the last exposure in `before`.
pub fn Constraints.wait(self, before: [Exposure], next: Exposure) -> Int {
  claim result == @wait_between(before, next)

  // No exposure begins while the camera is still reading out, or either axis is still moving.
  claim result >= (@readout else 0)
  claim if @slew is some(slew) and before.last() is some(last) {
    result * slew >= 1000 * (next.dx - last.dx).abs()
      and result * slew >= 1000 * (next.dy - last.dy).abs()
  }

  max(@move_time(before.last(), next), @readout else 0)
}

fn Constraints.move_time(self, from: Exposure?, to: Exposure) -> Int {
  slew = @slew else return 0
  start = from else return 0
  (1000 * start.distance_to(to)).ceil_div(slew)
}

// Whether `next` and its wait end by the night's end, if `clock` of the night has been used.
pub spec fn Constraints.has_time_for(self, before: [Exposure], clock: Int, next: Exposure) -> Bool {
  if @night is some(night) { @wait_between(before, next) + next.duration <= night - clock }
}

pub fn Constraints.fits(self, before: [Exposure], clock: Int, next: Exposure) -> Bool {
  claim result == @has_time_for(before, clock, next)

  night = @night else return true
  clock + @wait(before, next) + next.duration <= night
}

pub spec fn Constraints.is_goal_met(self, survey: Survey, exposures: [Exposure]) -> Bool {
  @goal is some(goal) and 10_000 * survey.deep_area(exposures) >= goal * survey.target.area()
}

// Whether `deep_area` of the target's pixels are enough. It's exact, unlike a printed share.
pub fn Constraints.meets_goal(self, deep_area: Int, target: Rect) -> Bool {
  goal = @goal else return false
  i128(deep_area) * 10_000 >= i128(target.area()) * goal
}
