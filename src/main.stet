// roadtotals POINTS ROADS REGIONS
// roadtotals --osm [--only LIST] MAP REGIONS
//
// Reads each file once, a line or a tag at a time, so that only the tables have to fit in memory.
import cli
import io
import system
import ./command_line { Options, read_options }
import ./features { Point, PointOnLine }
import ./lines
import ./osm
import ./problems { BadLine, Problem }
import ./scanner { Scanner }
import ./shapes { Outline }
import ./regions { Regions }
import ./report
import ./sparse
import ./survey { Finding, Summary, Survey }
import ./totals { Total }

// Calls `handle` with the number and the bytes of each line that isn't blank or a comment.
fn each_line(file: cli.File, handle: fn(Int, [u8]) fails Problem | io.Error) {
  var line_number = 0
  io.reader(file.path()).each_line(line => {
    line_number += 1
    lines.check_is_one_line(line)
    if not lines.is_blank_or_comment(line) { handle(line_number, line) }
  }) catch Problem(problem) {
    fail BadLine { file: file.text(), line_number, problem }
  }
}

fn read_regions(file: cli.File) -> Regions {
  var outlines = List<Outline>()
  spec var parsed = List<Outline>()
  each_line(file, (_, line) => {
    invariant outlines == parsed

    outline = lines.parse_outline(line)
    spec parsed += [outline]
    outlines.push(outline)
  })

  map = Regions.new(outlines)

  // No outline is lost, and they keep their order, which decides each overlap.
  prove map.outlines == parsed
  map
}

spec fn points_in(batch: [PointOnLine]) -> [Point] { batch.map(each => each.point) }

fn add_batch(
  edit survey: Survey,
  batch: [PointOnLine],
  options: Options,
  print: fn([u8]) fails io.Error,
) {
  proved require survey.has_only_points()
  claim survey.has_only_points()
  claim if succeeds { survey.given == old survey.given + points_in(batch) }
  claim after Survey.add_point returned some(found) { list_finding(found) called }

  survey.add_points(batch, finding => list_finding(finding, options, print))
}

fn read_plain(
  edit survey: Survey,
  points: cli.File,
  roads: cli.File,
  options: Options,
  print: fn([u8]) fails io.Error,
) {
  proved require survey.has_only_points() and survey.given == []
  claim after lines.parse_road returned road { Survey.add_road(road: road) called }
  claim after Survey.add_point returned some(found) { list_finding(found) called }
  claim after Survey.add_road returned some(found) { list_finding(found) called }

  // In plain files, only a road can name a point.
  claim Survey.mark_used never called

  var batch = List<PointOnLine>()
  spec var parsed = List<Point>()
  each_line(points, (line_number, line) => {
    invariant survey.has_only_points()
    invariant survey.given + points_in(batch) == parsed

    point = lines.parse_point(line)
    spec parsed += [point]
    batch.push(PointOnLine { line_number, point })
    if batch.size == sparse.prefetch_batch {
      add_batch(edit survey, batch, options, print)
      batch.clear()
    }
  }) catch BadLine(bad) {
    add_batch(edit survey, batch, options, print)  // The lines before it may have conflicts.
    fail bad
  }

  add_batch(edit survey, batch, options, print)

  // Batching loses no point, and keeps their order, which decides each conflict.
  prove survey.given == parsed

  each_line(roads, (line_number, line) => {
    road = lines.parse_road(line)
    if survey.add_road(line_number, road) is some(found) { list_finding(found, options, print) }
  })
}

fn read_osm(edit survey: Survey, file: cli.File, options: Options, print: fn([u8]) fails io.Error) {
  proved require survey.has_only_points()
  claim every road in survey.roads { road.class is not none }
  claim after osm.read_way returned :road(_, road) { Survey.add_road(road: road) called }
  claim after Survey.add_point returned some(found) { list_finding(found) called }
  claim after Survey.add_road returned some(found) { list_finding(found) called }

  var map = osm.Reader.open(Scanner.new(file.text(), io.reader(file.path())))
  while map.next_points(sparse.prefetch_batch) is some(batch) {
    invariant survey.has_only_points()

    add_batch(edit survey, batch, options, print)
  }

  while map.next_item() is some(item) {
    invariant every road in survey.roads { road.class is not none }

    match item {
      :road(line_number, road) => if survey.add_road(line_number, road) is some(found) {
        list_finding(found, options, print)
      }
      :uses(points) => survey.mark_used(points)
    }
  }
}

fn run(options: Options, print: fn([u8]) fails io.Error) -> Summary {
  // Every road that's read goes to the survey.
  claim after lines.parse_road returned road { Survey.add_road(road: road) called }

  // The survey has the regions that were read, and the classes that were asked for.
  claim before Survey.new(given, only) {
    read_regions returned given and identical(only, options.only)
  }

  claim if succeeds { identical(result.only, options.only) }

  claim if succeeds { last Survey.finish returned own and identical(own, result) }

  // With --osm, no segment lacks a class, so a region's classes add up to its total.
  claim if succeeds and options.map_files is :osm(_) {
    every region, row in result.by_region {
      result.by_class.segments_in(region) == row.1.segments
        and result.by_class.mm_in(region) == row.1.mm
    }
  }

  // None of that total is from a class that wasn't asked for.
  claim if succeeds and options.only is some(listed) {
    every region in 0..result.by_region.size {
      every class: Text {
        listed.has(class) or result.by_class.total_of(region, class) == Total {}
      }
    }
  }

  var survey = Survey.new(read_regions(options.regions), options.only)
  match options.map_files {
    :plain(points, roads) => read_plain(edit survey, points, roads, options, print)
    :osm(file) => read_osm(edit survey, file, options, print)
  }

  survey.finish(finding => list_finding(finding, options, print))
}

fn list_finding(finding: Finding, options: Options, print: fn([u8]) fails io.Error) {
  claim options.summary or report.finding_line(finding) called

  if not options.summary { print(report.finding_line(finding)) }
}

fn main() -> u8 {
  // Nothing that the survey finds is dropped on its way to the report.
  claim after Survey.add_point returned some(found) { list_finding(found) called }
  claim after Survey.add_road returned some(found) { list_finding(found) called }
  claim every number: Int {
    not survey.flag_unused(number) called or list_finding(Finding.unused(number)) called
  }

  // The summary that's printed is the survey's own.
  claim before report.print_summary(printed, _, _) {
    last Survey.finish returned own and identical(own, printed)
  }

  options = read_options() catch e { return cli.report(e) }
  io.with_stdout(print => {
    summary = run(options, print)
    report.print_summary(summary, options.map_files is :osm(_), print)
  }) catch e {
    return match e {
      BadLine(bad) => {
        place = system.unquoted_line("{bad.file}:{bad.line_number}")
        io.report(1, "roadtotals: {place}: {bad.problem.message}")
      }
      io.Error(reason) => io.report(2, "roadtotals: {reason}")
    }
  }

  0
}
