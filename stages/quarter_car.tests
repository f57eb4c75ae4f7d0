fn State.is_near(self, wanted: [F64; 4]) -> Bool {
  found = [@body, @body_rate, @wheel, @wheel_rate]
  [0, 1, 2, 3].all(i => (found[i] / wanted[i] - 1.0).abs() < 1e-4)
}

test "a step of 250 mm has the standard's coefficients" {
  car = QuarterCar.new(0.25)
  expect car.body.is_near([0.9966071, -0.5563044, 0.02153176, 3.335013])
  expect car.body_rate.is_near([0.01091514, 0.9438768, 0.002126763, 0.3376467])
  expect car.wheel.is_near([-0.002083274, -0.8324718, 0.7508714, -39.12762])
  expect car.wheel_rate.is_near([0.0003190145, 0.05064701, 0.008221888, 0.4347564])
  expect car.step(State {}, 1.0).is_near([0.005476107, 1.388776, 0.2275968, 35.79262])
}

test "one long step is the same as many short ones" {
  short = QuarterCar.new(0.001)
  var state = State {}
  for _ in 0..500 { state = short.step(state, 1.0) }
  long = QuarterCar.new(0.5).step(State {}, 1.0)
  expect long.is_near([state.body, state.body_rate, state.wheel, state.wheel_rate])
}
