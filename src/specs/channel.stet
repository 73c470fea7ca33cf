// The terms that channel's claims are written in. None of this runs, and it's kept apart from the
// code that it judges, so that one slip can't change both.
part of channel

spec fn has_two_distances(points: [BedPoint]) -> Bool {
  any one in points {
    any other in points {
      one.is_corrected and other.is_corrected and one.distance != other.distance
    }
  }
}

spec fn are_ends(points: [BedPoint], one: Int, other: Int) -> Bool {
  one != other
    and (any point in points { point.is_corrected and point.distance == one })
    and (any point in points { point.is_corrected and point.distance == other })
    and every point in points {
      if point.is_corrected { min(one, other) <= point.distance <= max(one, other) }
    }
}

spec fn falls_by(points: [BedPoint], from: Int, to: Int, drop: Int) -> Bool {
  every high in points {
    every low in points {
      if high.is_corrected and low.is_corrected and high.distance == from and low.distance == to {
        high.height - low.height >= drop
      }
    }
  }
}

spec fn runs_downhill(points: [BedPoint], found: Flow, tolerance: Int) -> Bool {
  :drains(fall) = found else return true
  fall.drop >= max(tolerance, 1) and falls_by(points, fall.from, fall.to, fall.drop)
}

spec fn stands_above(points: [BedPoint], top: BedPoint, distance: Int, tolerance: Int) -> Bool {
  top.is_corrected and every point in points {
    if point.is_corrected and point.distance == distance {
      top.height - point.height >= max(tolerance, 1)
    }
  }
}

// There's a crest exactly when a corrected height stands above the upper end, and it's the highest.
spec fn is_crest_of(points: [BedPoint], fall: Fall, tolerance: Int, found: BedPoint?) -> Bool {
  top = found
    else return every point in points { not stands_above(points, point, fall.from, tolerance) }

  points.has(top) and stands_above(points, top, fall.from, tolerance) and every point in points {
    if point.is_corrected { point.height <= top.height }
  }
}

spec fn is_on_bed(book: Book, lines: [Line?], channel: Str, row: Int) -> Bool {
  book.readings.get(row)?.station is some(station)
    and station.channel == channel
    and lines.get(row) is some(some(_))
}

// Counts the rows above `end`.
spec fn rows_on_bed(book: Book, lines: [Line?], channel: Str, end: Int) -> Int {
  range_list(0, end).count(row => is_on_bed(book, lines, channel, row))
}

spec fn is_point_of(book: Book, lines: [Line?], channel: Str, point: BedPoint) -> Bool {
  station = book.readings.get(point.row)?.station else return false
  some(some(line)) = lines.get(point.row) else return false
  station.channel == channel
    and station.distance == point.distance
    and if point.is_corrected {
      line.corrected == point.height
    } else {
      line.corrected is none and line.level.ground == point.height
    }
}

// The corrected height in this row, if it's at that place on the channel.
spec fn adjusted_height(survey: Survey, name: Str, row: Int, distance: Int) -> Int? {
  station = try survey.book.readings.get(row)?.station
  some(some(line)) = survey.lines.get(row) else return none
  if station.channel != name or station.distance != distance { return none }
  if line.closure is :adjusted(_) { line.corrected } else { none }
}

spec fn is_in_table(survey: Survey, name: Str, fall: Fall) -> Bool {
  any upper in 0..survey.lines.size {
    any lower in 0..survey.lines.size {
      adjusted_height(survey, name, upper, fall.from) is some(high)
        and adjusted_height(survey, name, lower, fall.to) is some(low)
        and high > low
        and high - low >= survey.book.tolerance
        and high - low == fall.drop
    }
  }
}

spec fn is_borne_out(survey: Survey, name: Str, found: Flow) -> Bool {
  :drains(fall) = found else return true
  fall.drop >= max(survey.book.tolerance, 1) and every upper in 0..survey.lines.size {
    every lower in 0..survey.lines.size {
      if adjusted_height(survey, name, upper, fall.from) is some(high)
          and adjusted_height(survey, name, lower, fall.to) is some(low) {
        high - low >= fall.drop
      }
    }
  }
}

spec fn is_mirror(one: BedPoint, other: BedPoint, length: Int) -> Bool {
  one.distance + other.distance == length
    and one.height == other.height
    and one.is_corrected == other.is_corrected
}

spec fn has_mirrors(points: [BedPoint], mirrored: [BedPoint], length: Int) -> Bool {
  every point in points {
    any other in mirrored { is_mirror(point, other, length) }
  }
}

spec fn drains_back(one: Flow, other: Flow, length: Int) -> Bool {
  :drains(fall) = one else return other is not :drains(_)
  other is :drains(turned)
    and fall.from + turned.from == length
    and fall.to + turned.to == length
    and fall.drop == turned.drop
}

spec fn is_turned(one: Profile, other: Profile, length: Int) -> Bool {
  drains_back(one.flow, other.flow, length) and one.crest?.height == other.crest?.height
}
