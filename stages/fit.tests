fn powers(x: F64) -> Terms { [1.0, x, x * x, x * x * x, x * x * x * x] }

test "a polynomial's coefficients are recovered" {
  wanted = [3.0, -2.0, 0.5, 7.0, -1.0]
  var fit = Fit.new()
  for i in -10..=10 {
    terms = powers(F64(i) / 10.0)
    fit.add(terms, evaluate(wanted, terms), F64(i + 11))
  }

  for i, found in fit.solve() { expect found.is_near(wanted[i], 1e-9) }
}

test "values that disagree are averaged by weight, and spare terms are left out" {
  var fit = Fit.new()
  fit.add(powers(0.3), 1.0, 3.0)
  fit.add(powers(0.3), 5.0, 1.0)
  expect fit.solve() == [2.0, 0.0, 0.0, 0.0, 0.0]
}

test "a term that repeats an earlier one doesn't spoil those after it" {
  var fit = Fit.new()
  for x in [-1.0, 0.0, 0.0, 1.0] {
    fit.add([1.0, x, x, x * x, 0.0], 2.0 + 3.0 * x + 4.0 * x * x, 1.0)
  }

  expect fit.solve() == [2.0, 3.0, 0.0, 4.0, 0.0]
}

expect Fit.new().solve() == [0.0; term_count]
