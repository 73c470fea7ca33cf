// Decides which way a channel drained. `flow` judges the points on a bed, and the pub functions at
// the end gather those from a survey.
part specs/channel, proofs/channel

import ./book { Book, Name }
import ./lengths { Millimeters, Tolerance }
import ./sheet { Line }
import ./survey { Survey }

pub data BedPoint { row: Size, distance: Millimeters, height: Int, is_corrected: Bool }

// `drop` is how far the bed falls between the two distances.
pub data Fall { from: Millimeters, to: Millimeters, drop: Int }

pub type Flow =
  | too_few_points  // There aren't corrected heights at two distances.
  | too_level(Fall)
  | drains(Fall)

pub data Profile { points: List<BedPoint>, flow: Flow, crest: BedPoint? }

// The bed on each side of a distance, taken alone. The points at that distance are on both.
pub data Sides { distance: Millimeters, up_to: Profile, beyond: Profile }

// Compares the two ends of the stretch that has corrected heights.
fn flow(points: [BedPoint], tolerance: Tolerance) -> Flow {
  // A direction is claimed only if all the readings at the two ends bear it out, and it's downhill.
  claim if result is :drains(fall) {
    are_ends(points, fall.from, fall.to)
      and falls_by(points, fall.from, fall.to, fall.drop)
      and fall.drop >= tolerance
      and fall.drop > 0
  }

  // And it's claimed whenever they do.
  claim every a in points {
    every b in points {
      if are_ends(points, a.distance, b.distance)
          and falls_by(points, a.distance, b.distance, max(tolerance, 1)) {
        result is :drains(fall) and fall.from == a.distance and fall.to == b.distance
      }
    }
  }

  // With a direction or without, the fall is that of the pair of readings that falls least.
  claim if result is :drains(fall) | :too_level(fall) {
    are_ends(points, fall.from, fall.to)
      and falls_by(points, fall.from, fall.to, fall.drop)
      and not falls_by(points, fall.from, fall.to, fall.drop + 1)
  }

  // A difference that has no direction is too small, and is no larger from the other end.
  claim if result is :too_level(fall) {
    fall.drop < max(tolerance, 1) and not falls_by(points, fall.to, fall.from, fall.drop + 1)
  }

  claim (result is :too_few_points) == not has_two_distances(points)

  trusted = points.filter(point => point.is_corrected)
  first = trusted.min_by(point => point.distance) else return :too_few_points
  last = trusted.max_by(point => point.distance) else return :too_few_points
  if first.distance == last.distance { return :too_few_points }

  onward = least_fall(trusted, first.distance, last.distance)
  backward = least_fall(trusted, last.distance, first.distance)
  fall = if onward.drop >= backward.drop { onward } else { backward }

  // Even with a tolerance of 0, a level bed has no direction.
  if fall.drop >= tolerance and fall.drop > 0 { :drains(fall) } else { :too_level(fall) }
}

// An end may have been read more than once, so this takes the pair of readings that falls least.
fn least_fall(points: [BedPoint], from: Millimeters, to: Millimeters) -> Fall {
  top = points.filter(point => point.distance == from).min_by(point => point.height)
    else panic("there's a point at each end")
  bottom = points.filter(point => point.distance == to).max_by(point => point.height)
    else panic("there's a point at each end")
  Fall { from, to, drop: top.height - bottom.height }
}

// The highest point, if it stands clearly above the upper end. Water from there couldn't have
// passed it.
fn crest(points: [BedPoint], fall: Fall, tolerance: Tolerance) -> BedPoint? {
  proved require are_ends(points, fall.from, fall.to)
  claim is_crest_of(points, fall, tolerance, result)

  trusted = points.filter(point => point.is_corrected)
  highest = try trusted.max_by(point => point.height)
  upper_end = try trusted.filter(point => point.distance == fall.from).max_by(point => point.height)
  rise = highest.height - upper_end.height
  if rise >= tolerance and rise > 0 { highest } else { none }
}

fn profile_of(take points: List<BedPoint>, tolerance: Tolerance) -> Profile {
  claim result.points == old points and result.flow == flow(result.points, tolerance)
  claim if result.flow is :drains(fall) {
    is_crest_of(result.points, fall, tolerance, result.crest)
  } else {
    result.crest is none
  }

  found = flow(points, tolerance)
  top = if found is :drains(fall) { crest(points, fall, tolerance) } else { none }
  Profile { points, flow: found, crest: top }
}

fn split(points: [BedPoint], distance: Millimeters, tolerance: Tolerance) -> Sides? {
  proved require any point in points { point.is_corrected and point.distance == distance }
  claim (result is not none)
    == ((any point in points { point.is_corrected and point.distance < distance })
      and any point in points { point.is_corrected and point.distance > distance })

  // Each side is judged as a channel would be that had only its points.
  claim if result is some(found) {
    found.distance == distance
      and found.up_to == profile_of(points.filter(point => point.distance <= distance), tolerance)
      and found.beyond == profile_of(points.filter(point => point.distance >= distance), tolerance)
  }

  // One runs to the channel's least distance, and the other to its greatest.
  claim if result is some(found) {
    found.up_to.flow is :drains(before) | :too_level(before)
      and found.beyond.flow is :drains(after) | :too_level(after)
      and max(before.from, before.to) == distance
      and min(after.from, after.to) == distance
      and are_ends(points, min(before.from, before.to), max(after.from, after.to))
  }

  // No reading at a side's ends is left out of it.
  claim if result is some(found) {
    runs_downhill(points, found.up_to.flow, tolerance)
      and runs_downhill(points, found.beyond.flow, tolerance)
  }

  up_to = profile_of(points.filter(point => point.distance <= distance), tolerance)
  beyond = profile_of(points.filter(point => point.distance >= distance), tolerance)
  if up_to.flow is :too_few_points or beyond.flow is :too_few_points { return none }
  Sides { distance, up_to, beyond }
}

// In the order that they first appear.
pub fn names(book: Book) -> List<Name> {
  Set.of(book.readings.filter_map(reading => reading.station?.channel)).keys()
}

// The channel's readings that have a height, with the corrected one wherever there is one.
fn bed(book: Book, lines: [Line?], channel: Str) -> List<BedPoint> {
  require lines.size == book.readings.size
  claim every point in result { is_point_of(book, lines, channel, point) }
  claim every row in 0..lines.size {
    if is_on_bed(book, lines, channel, row) {
      any point in result { point.row == row }
    }
  }

  claim result.size == rows_on_bed(book, lines, channel, lines.size)

  var points = List<BedPoint>()
  for row, reading in book.readings {
    station = reading.station else continue
    line = lines[row] else continue
    if station.channel != channel { continue }
    points.push(BedPoint {
      row,
      distance: station.distance,
      height: line.corrected else line.level.ground,
      is_corrected: line.corrected is not none,
    })
  }

  points
}

// Other modules only get a flow from this and `sides`, so it's always by the book's own tolerance.
pub fn profile(survey: Survey, name: Str) -> Profile {
  claim result.points == bed(survey.book, survey.lines, name)
  claim result.flow == flow(result.points, survey.book.tolerance)
  claim if result.flow is :drains(fall) {
    is_crest_of(result.points, fall, survey.book.tolerance, result.crest)
  } else {
    result.crest is none
  }

  // Whoever checks a direction against the table finds two rows of this channel, both in adjusted
  // circuits, that fall that way by the book's tolerance or more.
  claim if result.flow is :drains(fall) { is_in_table(survey, name, fall) }

  whole = profile_of(bed(survey.book, survey.lines, name), survey.book.tolerance)
  proof table_has_the_fall(survey, name, whole.points, whole.flow)
  whole
}

// How many of the channel's readings its profile leaves out.
pub fn count_without_height(survey: Survey, name: Str) -> Size {
  claim result + profile(survey, name).points.size
    == survey.book.readings.count(reading => reading.station?.channel == name)

  var count = 0
  for row, reading in survey.book.readings {
    invariant count + rows_on_bed(survey.book, survey.lines, name, row)
      == survey.book.readings[..row].count(above => above.station?.channel == name)

    if survey.lines[row] is none and reading.station?.channel == name { count += 1 }
  }

  count
}

// A row only has sides if it has a corrected height, and lies between the ends of its channel.
pub fn sides(survey: Survey, row: Size) -> Sides? {
  claim if survey.book.readings.get(row)?.station is some(station)
      and survey.lines[row]?.corrected is not none {
    result == split(
      bed(survey.book, survey.lines, station.channel),
      station.distance,
      survey.book.tolerance,
    )
  } else {
    result is none
  }

  // Whoever checks a side's direction against the table finds that any two rows of this channel at
  // its ends, in adjusted circuits, fall that way by at least what's said and the book's tolerance.
  claim if result is some(found) and survey.book.readings[row].station is some(station) {
    is_borne_out(survey, station.channel, found.up_to.flow)
      and is_borne_out(survey, station.channel, found.beyond.flow)
  }

  station = try survey.book.readings.get(row)?.station
  if survey.lines[row]?.corrected is none { return none }
  points = bed(survey.book, survey.lines, station.channel)
  halves = try split(points, station.distance, survey.book.tolerance)

  // The bed has a point for each of the channel's rows, so what's true of it is true of the table.
  proof table_bears_out(survey, station.channel, points, halves.up_to.flow)

  // The same goes for the other side.
  proof table_bears_out(survey, station.channel, points, halves.beyond.flow)
  halves
}
