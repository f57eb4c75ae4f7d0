// What a track's mean is, in terms that only claims use. It adds up each nanometer of a patch.

import ../units { Spacing }

// A whole track, with the height of each of its points in picometers.
pub spec data Shape { heights: [Int], spacing_nm: Spacing }

pub spec fn Shape.length_nm(self) -> Int { @heights.size * @spacing_nm }

// The height of the nanometer that starts at `position_nm`.
spec fn Shape.height_at(self, position_nm: Int) -> Int {
  if position_nm < 0 { 0 } else { @heights.get(position_nm / @spacing_nm) else 0 }
}

pub spec fn Shape.area_before(self, position_nm: Int) -> Int {
  if position_nm <= 0 { 0 } else { @area_before(position_nm - 1) + @height_at(position_nm - 1) }
}

pub spec fn Shape.mean(self, start_nm: Int, end_nm: Int) -> Int {
  if end_nm <= start_nm { return 0 }
  (@area_before(end_nm) - @area_before(start_nm)) / (end_nm - start_nm)
}

// The area up to a place in a point comes from the sum of the heights before that point.
pub proof fn area_within(shape: Shape, point: Int, into_nm: Int) {
  require 0 <= point < shape.heights.size, 0 <= into_nm <= shape.spacing_nm
  decreases (point, into_nm)
  claim shape.area_before(point * shape.spacing_nm + into_nm)
    == shape.heights[..point].sum() * shape.spacing_nm + shape.heights[point] * into_nm

  if into_nm > 0 {
    area_within(shape, point, into_nm - 1)
  } else if point > 0 {
    area_within(shape, point - 1, shape.spacing_nm)
  }
}

pub proof fn area_past_end(shape: Shape, position_nm: Int) {
  require position_nm >= shape.length_nm()
  claim shape.area_before(position_nm) == shape.heights.sum() * shape.spacing_nm

  if position_nm > shape.length_nm() {
    area_past_end(shape, position_nm - 1)
  } else if shape.heights.size > 0 {
    area_within(shape, shape.heights.size - 1, shape.spacing_nm)
  }
}

pub proof fn area_is_limited(shape: Shape, limit: Int, start_nm: Int, end_nm: Int) {
  require limit >= 0,
    start_nm <= end_nm,
    every height in shape.heights { -limit <= height <= limit }
  decreases end_nm - start_nm
  claim -limit * (end_nm - start_nm)
    <= shape.area_before(end_nm) - shape.area_before(start_nm)
    <= limit * (end_nm - start_nm)

  if start_nm < end_nm { area_is_limited(shape, limit, start_nm, end_nm - 1) }
}

// Laying more points doesn't change the area up to the track's present end.
pub proof fn area_stays(shape: Shape, longer: Shape, position_nm: Int) {
  require shape.heights.is_prefix_of(longer.heights), shape.spacing_nm == longer.spacing_nm
  require position_nm <= shape.length_nm()
  claim longer.area_before(position_nm) == shape.area_before(position_nm)

  if position_nm > 0 { area_stays(shape, longer, position_nm - 1) }
}
