// roadtotals POINTS ROADS REGIONS
//
// Reads each file once, a line at a time, so that only the tables have to fit in memory.
import cli
import io
import system
import ./lines { BadLine }
import ./shapes { Outline }
import ./regions { Regions }
import ./report
import ./sparse
import ./survey { Finding, Summary, Survey }

// Adds up the length of mapped roads by region, and reports faults in the map.
data Options {
  points: cli.File,   // lines of NUMBER LATITUDE LONGITUDE
  roads: cli.File,    // lines of NUMBER POINT POINT...
  regions: cli.File,  // lines of NAME: LATITUDE LONGITUDE, LATITUDE LONGITUDE, ...
  summary: Bool,      // count the faults, but don't list them
}

Options is cli.Cli {
  points as "POINTS", roads as "ROADS", regions as "REGIONS", summary as "-s --summary"
}

// Calls `handle` with the number and the bytes of each line that isn't blank or a comment.
fn each_line(file: cli.File, handle: fn(Int, [u8]) fails lines.Problem | io.Error) {
  var line_number = 0
  io.reader(file.path()).each_line(line => {
    line_number += 1
    lines.check_is_one_line(line)
    if not lines.is_blank_or_comment(line) { handle(line_number, line) }
  }) catch lines.Problem(problem) {
    fail BadLine { file: file.text(), line_number, problem }
  }
}

fn read_regions(file: cli.File) -> Regions {
  var outlines = List<Outline>()
  spec var parsed = List<Outline>()
  each_line(file, (_, line) => {
    invariant outlines == parsed

    outline = lines.parse_outline(line)
    spec parsed += [outline]
    outlines.push(outline)
  })

  map = Regions.new(outlines)

  // No outline is lost, and they keep their order, which decides each overlap.
  prove map.outlines == parsed
  map
}

fn run(options: Options, flag: fn(Finding) fails io.Error) -> Summary {
  // Every road that's read goes to the survey.
  claim after lines.parse_road returned road { Survey.add_road(road: road) called }

  // The survey has the regions that were read.
  claim before Survey.new(given) { read_regions returned given }

  var survey = Survey.new(read_regions(options.regions))
  var batch = List<(Int, lines.Point)>()
  spec var parsed = List<lines.Point>()
  each_line(options.points, (line_number, line) => {
    invariant survey.has_only_points()
    invariant survey.given + batch.map(each => each.1) == parsed

    point = lines.parse_point(line)
    spec parsed += [point]
    batch.push((line_number, point))
    if batch.size == sparse.prefetch_batch {
      survey.add_points(batch, flag)
      batch.clear()
    }
  }) catch BadLine(bad) {
    survey.add_points(batch, flag)  // The lines before it may have conflicts.
    fail bad
  }

  survey.add_points(batch, flag)

  // Batching loses no point, and keeps their order, which decides each conflict.
  prove survey.given == parsed

  each_line(options.roads, (line_number, line) => {
    if survey.add_road(line_number, lines.parse_road(line)) is some(finding) { flag(finding) }
  })

  survey.finish(flag)
}

fn list_finding(finding: Finding, options: Options, print: fn([u8]) fails io.Error) {
  claim options.summary or report.finding_line(finding) called

  if not options.summary { print(report.finding_line(finding)) }
}

fn main() -> u8 {
  // Nothing that the survey finds is dropped on its way to the report.
  claim after Survey.add_point returned some(found) { list_finding(found) called }
  claim after Survey.add_road returned some(found) { list_finding(found) called }
  claim every number: Int {
    not survey.flag_unused(number) called or list_finding(Finding.unused(number)) called
  }

  // The summary that's printed is the survey's own.
  claim before report.region_table(printed) { Survey.finish returned printed }
  claim before report.count_lines(printed) { Survey.finish returned printed }

  options = cli.read<Options>("roadtotals") catch e { return cli.report(e) }
  io.with_stdout(print => {
    summary = run(options, finding => list_finding(finding, options, print))
    print(report.region_table(summary))
    print(report.count_lines(summary))
  }) catch e {
    return match e {
      BadLine(bad) => {
        place = system.unquoted_line("{bad.file}:{bad.line_number}")
        io.report(1, "roadtotals: {place}: {bad.problem.message}")
      }
      io.Error(reason) => io.report(2, "roadtotals: {reason}")
    }
  }

  0
}
