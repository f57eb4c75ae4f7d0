// The "golden car" that defines the International Roughness Index (ASTM E1926): one wheel and a
// quarter of a body, driven at 80 km/h. It's fed the road's slope and not its height, so its state
// is in slopes too.

const speed_m_s = 80.0 / 3.6

// These are per unit of the body's mass.
const tire_stiffness = 653.0
const spring_stiffness = 63.3
const damping = 6.0
const wheel_mass = 0.15

pub data State { body: F64 = 0.0, body_rate: F64 = 0.0, wheel: F64 = 0.0, wheel_rate: F64 = 0.0 }

// Holds what one step does to each part of the state, on a level road.
pub type QuarterCar { body: State, body_rate: State, wheel: State, wheel_rate: State }

pub fn QuarterCar.new(step_m: F64) -> QuarterCar {
  seconds = step_m / speed_m_s
  QuarterCar {
    body: coast(State { body: 1.0 }, seconds),
    body_rate: coast(State { body_rate: 1.0 }, seconds),
    wheel: coast(State { wheel: 1.0 }, seconds),
    wheel_rate: coast(State { wheel_rate: 1.0 }, seconds),
  }
}

// Returns the state after one step up a steady slope. The car would settle with its body and its
// wheel at that slope, and its distance from there changes as on a level road.
pub fn QuarterCar.step(self, from: State, slope: F64) -> State {
  State { body: slope, wheel: slope }
    .plus(@body, from.body - slope)
    .plus(@body_rate, from.body_rate)
    .plus(@wheel, from.wheel - slope)
    .plus(@wheel_rate, from.wheel_rate)
}

// Returns how far the suspension moves for each meter of road. The index is the mean of this.
pub fn State.travel(self) -> F64 { (@body - @wheel).abs() }

fn State.plus(self, other: State, times: F64) -> State {
  State {
    body: @body + times * other.body,
    body_rate: @body_rate + times * other.body_rate,
    wheel: @wheel + times * other.wheel,
    wheel_rate: @wheel_rate + times * other.wheel_rate,
  }
}

// The equations of motion, on a level road.
fn State.rate_of_change(self) -> State {
  suspension = spring_stiffness * (@wheel - @body) + damping * (@wheel_rate - @body_rate)
  State {
    body: @body_rate,
    body_rate: suspension,
    wheel: @wheel_rate,
    wheel_rate: (-suspension - tire_stiffness * @wheel) / wheel_mass,
  }
}

// Solves those equations by their Taylor series, which has long converged by the 30th term even at
// the widest spacing.
fn coast(from: State, seconds: F64) -> State {
  var total = from, term = from
  for n in 1..=30 {
    term = State {}.plus(term.rate_of_change(), seconds / F64(n))
    total = total.plus(term, 1.0)
  }

  total
}
