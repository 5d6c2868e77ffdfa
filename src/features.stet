// A map's points and roads, as either kind of file gives them to the survey.
import ./earth { Position }

// Only an OpenStreetMap file has tags and classes.
pub data Point { number: Int, position: Position, is_tagged: Bool = false }

pub data PointOnLine { line_number: Int, point: Point }

pub spec fn points_in(batch: [PointOnLine]) -> [Point] { batch.map(each => each.point) }

pub data Road { number: Int, points: List<Int>, class: Text? = none }
