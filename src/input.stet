// Reads the input files. Each is read once, a line or a tag at a time, so that only the tables have
// to fit in memory. A map goes to the survey as it's read, and what that finds goes to `flag`.
import cli
import io
import ./features { Point, PointOnLine, points_in }
import ./lines
import ./osm
import ./problems { BadLine, Problem }
import ./regions { Regions }
import ./scanner { Scanner }
import ./shapes { Outline }
import ./sparse
import ./survey { Finding, Survey }

// Calls `handle` with the number and the bytes of each line that isn't blank or a comment.
fn each_line(file: cli.File, handle: fn(Int, [u8]) fails Problem | io.Error) {
  var line_number = 0
  io.reader(file.path()).each_line(line => {
    line_number += 1
    lines.check_is_one_line(line)
    if not lines.is_blank_or_comment(line) { handle(line_number, line) }
  }) catch Problem(problem) {
    fail BadLine { file: file.text(), line_number, problem }
  }
}

pub fn read_regions(file: cli.File) -> Regions {
  var outlines = List<Outline>()
  spec var parsed = List<Outline>()
  each_line(file, (_, line) => {
    outline = lines.parse_outline(line)
    spec parsed += [outline]
    outlines.push(outline)
  })

  regions = Regions.new(outlines)

  // No outline is lost, and they keep their order, which decides each overlap.
  prove regions.outlines == parsed
  regions
}

pub fn read_plain(
  edit survey: Survey,
  points: cli.File,
  roads: cli.File,
  flag: fn(Finding) fails io.Error,
) {
  proved require survey.has_only_points() and survey.given == []

  // In plain files, only a road can name a point.
  claim Survey.mark_used never called

  read_points(edit survey, points, flag)
  read_roads(edit survey, roads, flag)
}

fn read_points(edit survey: Survey, file: cli.File, flag: fn(Finding) fails io.Error) {
  proved require survey.has_only_points() and survey.given == []

  claim survey.has_only_points()

  var batch = List<PointOnLine>()
  spec var parsed = List<Point>()
  each_line(file, (line_number, line) => {
    invariant survey.has_only_points()
    invariant survey.given + points_in(batch) == parsed

    point = lines.parse_point(line)
    spec parsed += [point]
    batch.push(PointOnLine { line_number, point })
    if batch.size == sparse.prefetch_batch {
      survey.add_points(batch, flag)
      batch.clear()
    }
  }) catch BadLine(bad) {
    survey.add_points(batch, flag)  // The lines before it may have conflicts.
    fail bad
  }

  survey.add_points(batch, flag)

  // Batching loses no point, and keeps their order, which decides each conflict.
  prove survey.given == parsed
}

fn read_roads(edit survey: Survey, file: cli.File, flag: fn(Finding) fails io.Error) {
  claim after lines.parse_road returned road { Survey.add_road(road: road) called }

  each_line(file, (line_number, line) => {
    road = lines.parse_road(line)
    if survey.add_road(line_number, road) is some(found) { flag(found) }
  })
}

pub fn read_osm(edit survey: Survey, file: cli.File, flag: fn(Finding) fails io.Error) {
  proved require survey.has_only_points()
  claim every road in survey.roads { road.class is not none }
  claim after osm.read_way returned :road(_, road) { Survey.add_road(road: road) called }

  var reader = osm.Reader.open(Scanner.new(file.text(), io.reader(file.path())))
  while reader.next_points(sparse.prefetch_batch) is some(batch) {
    invariant survey.has_only_points()

    survey.add_points(batch, flag)
  }

  while reader.next_item() is some(item) {
    invariant every road in survey.roads { road.class is not none }

    match item {
      :road(line_number, road) => if survey.add_road(line_number, road) is some(found) {
        flag(found)
      }
      :uses(points) => survey.mark_used(points)
    }
  }
}
