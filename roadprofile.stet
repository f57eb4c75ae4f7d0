// Rebuilds a road's height, at even distances, from a test car's laser, accelerometer and wheel.
