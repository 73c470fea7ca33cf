// Why a flow agrees with the table, and why a side is the same from either end of the channel.
part of channel

proof fn table_has_the_fall(survey: Survey, name: Str, points: [BedPoint], found: Flow) {
  require every point in points { is_point_of(survey.book, survey.lines, name, point) }
  require found == flow(points, survey.book.tolerance)
  claim if found is :drains(fall) { is_in_table(survey, name, fall) }

  prove every point in points {
    if point.is_corrected {
      adjusted_height(survey, name, point.row, point.distance) == point.height
    }
  }
}

proof fn table_bears_out(survey: Survey, name: Str, points: [BedPoint], found: Flow) {
  require every point in points { is_point_of(survey.book, survey.lines, name, point) }
  require every row in 0..survey.lines.size {
    if is_on_bed(survey.book, survey.lines, name, row) {
      any point in points { point.row == row }
    }
  }

  require runs_downhill(points, found, survey.book.tolerance)
  claim is_borne_out(survey, name, found)
}

// Measuring from the other end swaps the two sides and turns them round, and changes no fall.
pub proof fn sides_swap_from_the_other_end(
  points: [BedPoint],
  mirrored: [BedPoint],
  length: Int,
  at: Size,
  tolerance: Tolerance,
) {
  require mirrored.size == points.size and at < points.size and points[at].is_corrected
  require every index, point in points { is_mirror(point, mirrored[index], length) }
  claim if split(points, points[at].distance, tolerance) is some(one) {
    split(mirrored, mirrored[at].distance, tolerance) is some(other)
      and is_turned(one.up_to, other.beyond, length)
      and is_turned(one.beyond, other.up_to, length)
  }

  spec here = points[at].distance
  spec there = mirrored[at].distance
  prove has_mirrors(points, mirrored, length) and has_mirrors(mirrored, points, length)
  flow_turns(
    points.filter(point => point.distance <= here),
    mirrored.filter(point => point.distance >= there),
    length,
    tolerance,
  )
  flow_turns(
    points.filter(point => point.distance >= here),
    mirrored.filter(point => point.distance <= there),
    length,
    tolerance,
  )
}

proof fn flow_turns(points: [BedPoint], mirrored: [BedPoint], length: Int, tolerance: Tolerance) {
  require has_mirrors(points, mirrored, length) and has_mirrors(mirrored, points, length)
  claim is_turned(profile_of(points, tolerance), profile_of(mirrored, tolerance), length)

  spec one = profile_of(points, tolerance)
  spec other = profile_of(mirrored, tolerance)
  prove drains_back(one.flow, other.flow, length)
  if one.flow is :drains(fall) and other.flow is :drains(turned) {
    crest_is_no_lower(points, mirrored, length, tolerance, fall, turned, one.crest, other.crest)
    crest_is_no_lower(mirrored, points, length, tolerance, turned, fall, other.crest, one.crest)
  }
}

proof fn crest_is_no_lower(
  points: [BedPoint],
  mirrored: [BedPoint],
  length: Int,
  tolerance: Tolerance,
  fall: Fall,
  turned: Fall,
  found: BedPoint?,
  other: BedPoint?,
) {
  require has_mirrors(points, mirrored, length) and has_mirrors(mirrored, points, length)
  require fall.from + turned.from == length
  require is_crest_of(points, fall, tolerance, found)
  require is_crest_of(mirrored, turned, tolerance, other)
  claim if found is some(top) { other is some(twin) and twin.height >= top.height }
}
