// Short ways to write tracks and verdicts in tests.
import ./geometry { Coordinate, Point }
import ./track { Millihertz, Track }
import ./verdict { Verdict }

// A track along the x axis. Each digit is a position in millimeters, and each ? is a lost frame.
pub fn walk(positions: Str, rate: Millihertz = 1000) -> Track {
  frames = positions.bytes.map(byte => {
    byte.to_digit(10).map(digit => Point { x: Coordinate(Int(digit) * 1000), y: 0 })
  })

  Track { animal: "m1", rate, frames }
}

// Writes # for a frame that's inside, a dot for one that's outside, and ? for one that's unknown.
pub fn drawn(verdicts: [Verdict]) -> Text {
  verdicts
    .map(verdict => match verdict {
      :inside => "#"
      :outside => "."
      :unknown => "?"
    })
    .join("")
}

pub fn verdicts_of(drawing: Str) -> List<Verdict> {
  drawing.bytes.map(mark => match mark {
    '#' => Verdict.inside
    '.' => Verdict.outside
    else => Verdict.unknown
  })
}
