// Files of 100,000 readings, far more than a season's. They have types of their own, so that they
// don't follow a slip in the program's.
import json { Json }

data Station { channel: Text, distance_mm: Int }

data Reading {
  sight: Text,
  staff_mm: Int,
  point: Text,
  station: Station? = none,
  peg: Bool = false,
}

data Book { known_heights_mm: Map<Text, Int>, readings: List<Reading> }

Station is Json
Reading is Json { omits_defaults = true }
Book is Json

fn back(point: Str) -> Reading { Reading { sight: "backsight", staff_mm: 1500, point } }

fn fore(point: Str) -> Reading { Reading { sight: "foresight", staff_mm: 1500, point } }

fn file_of(height_of_bm1: Int, take readings: List<Reading>) -> Text {
  json.encode(Book { known_heights_mm: Map.of_pairs([("BM1", height_of_bm1)]), readings })
}

// One open circuit, down a bed that falls 1 mm a meter.
pub fn long_circuit() -> Text {
  var readings = List<Reading>(), point = "BM1"
  for meter in 1..=50_000 {
    readings.push(back(point))
    point = "T{meter}"
    station = Station { channel: "Long", distance_mm: 1000 * meter }
    readings.push(Reading { ..fore(point), staff_mm: 1501, station })
  }

  file_of(80_000, readings)
}

// 25,000 circuits, each of which goes out from the last one's peg to a new one, and back.
pub fn chain_of_pegs() -> Text {
  var readings = List<Reading>(), start = "BM1"
  for number in 1..=25_000 {
    peg = "P{number}"
    readings += [back(start), Reading { ..fore(peg), peg: true }, back(peg), fore(start)]
    start = peg
  }

  file_of(20_000, readings)
}

// 99,998 readings a meter apart, on a bed that's level except at its two ends.
pub fn long_bed() -> Text {
  var readings: List<Reading> = [back("BM1")]
  for meter in 0..=99_997 {
    staff_mm = match meter {
      0 => 1400
      99_997 => 1700
      else => 1500
    }

    station = Station { channel: "East", distance_mm: 1000 * meter }
    readings.push(Reading { sight: "intermediate", staff_mm, point: "Bed", station })
  }

  readings.push(fore("BM1"))
  file_of(20_000, readings)
}
