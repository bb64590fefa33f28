import ./resonance { Place, inner_edge, outer_edge }

// A stretch of the ring, in ticks, with both of its ends.
pub data Strip { from: Size, to: Size }

// A scan reaches 1.5% to each side of its aim, so that all scans look equally wide on the chart.
pub fn Strip.around(aim: Place) -> Strip {
  claim inner_edge <= result.from <= aim <= result.to <= outer_edge
  claim every lap: Place { result.has(lap) == (200 * (lap - aim).abs() <= 3 * aim) }

  reach = aim * 15 / 1000
  Strip { from: max(aim - reach, inner_edge), to: min(aim + reach, outer_edge) }
}

pub fn Strip.has(self, lap: Int) -> Bool { @from <= lap <= @to }

// Scans are all of one width, so if they cover a strip no wider than that, two of them do.
pub fn Strip.is_covered_by(self, scans: [Strip]) -> Bool {
  claim if result {
    every lap: Place {
      if @has(lap) {
        any scan in scans { scan.has(lap) }
      }
    }
  }

  claim if any scan in scans { scan.from <= @from <= @to <= scan.to } { result }

  scans.any(
    left => left.has(@from) and scans.any(right => right.has(@to) and right.from - 1 <= left.to)
  )
}
