// The wording of everything that goes to standard output.
import ./earth { Position }
import ./lines { Point }

// A fault in the map. Each is printed as soon as it's found, so that none has to be kept.
pub type Finding = conflict(line_number: Int, point: Point, kept: Position)

pub data Summary { points: Int = 0, conflicts: Int = 0, slots: Int = 0, point_bytes: Int = 0 }

pub fn Finding.line(self) -> Text {
  match self {
    :conflict(line_number, point, kept) => {
      "conflict: point {point.number} stays at {kept.degrees()}, "
        + "but line {line_number} has {point.position.degrees()}\n"
    }
  }
}

pub fn Summary.count(edit self, finding: Finding) {
  match finding {
    :conflict(..) => @conflicts += 1
  }
}

pub fn Summary.lines(self) -> Text {
  per_point = if @points == 0 { "n/a" } else { (F64(@point_bytes) / F64(@points)).to_fixed(2) }
  """
    points: {@points}
    conflicting lines: {@conflicts}
    slots for points: {@slots}
    bytes for points: {@point_bytes}
    bytes per point: {per_point}

    """
}
