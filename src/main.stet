// roadtotals POINTS ROADS REGIONS
// roadtotals --osm MAP REGIONS
//
// Reads each file once, a line or a tag at a time, so that only the tables have to fit in memory.
import cli
import io
import system
import ./lines { BadLine }
import ./osm
import ./scanner { Scanner }
import ./shapes { Outline }
import ./regions { Regions }
import ./report
import ./sparse
import ./survey { Finding, Summary, Survey }

// Adds up the length of mapped roads by region, and reports faults in the map.
// The files are POINTS ROADS REGIONS, or with --osm, MAP REGIONS.
// POINTS           lines of NUMBER LATITUDE LONGITUDE
// ROADS            lines of NUMBER POINT POINT...
// MAP              OpenStreetMap XML
// REGIONS          lines of NAME: LATITUDE LONGITUDE, LATITUDE LONGITUDE, ...
data Arguments {
  files: List<cli.File>,
  osm: Bool,      // read MAP, and total each class of road
  summary: Bool,  // count the faults, but don't list them
}

Arguments is cli.Cli { files as "FILE", summary as "-s --summary" }

type MapFiles = plain(points: cli.File, roads: cli.File) | osm(cli.File)
type Options { map: MapFiles, regions: cli.File, summary: Bool }

fn read_options() -> Options {
  given = cli.read<Arguments>("roadtotals")
  files = given.files
  count = if given.osm { 2 } else { 3 }
  if files.size != count {
    amount: Literal = if files.size < count { "few" } else { "many" }
    names: Literal = if given.osm { "MAP REGIONS" } else { "POINTS ROADS REGIONS" }
    fail cli.invalid("roadtotals", "too {amount} arguments for {names}: expected {count}")
  }

  Options {
    map: if given.osm { :osm(files[0]) } else { :plain(files[0], files[1]) },
    regions: files[count - 1],
    summary: given.summary,
  }
}

// Calls `handle` with the number and the bytes of each line that isn't blank or a comment.
fn each_line(file: cli.File, handle: fn(Int, [u8]) fails lines.Problem | io.Error) {
  var line_number = 0
  io.reader(file.path()).each_line(line => {
    line_number += 1
    lines.check_is_one_line(line)
    if not lines.is_blank_or_comment(line) { handle(line_number, line) }
  }) catch lines.Problem(problem) {
    fail BadLine { file: file.text(), line_number, problem }
  }
}

fn read_regions(file: cli.File) -> Regions {
  var outlines = List<Outline>()
  spec var parsed = List<Outline>()
  each_line(file, (_, line) => {
    invariant outlines == parsed

    outline = lines.parse_outline(line)
    spec parsed += [outline]
    outlines.push(outline)
  })

  map = Regions.new(outlines)

  // No outline is lost, and they keep their order, which decides each overlap.
  prove map.outlines == parsed
  map
}

type MapReader = plain(points: cli.File, roads: cli.File) | osm(osm.Reader)

fn MapReader.open(files: MapFiles) -> MapReader {
  match files {
    :plain(points, roads) => :plain(points, roads)
    :osm(file) => :osm(osm.Reader.open(Scanner.new(file.text(), io.reader(file.path()))))
  }
}

fn MapReader.each_point(edit self, handle: fn(Int, lines.Point) fails io.Error) {
  match edit self {
    :plain(points, _) =>
      each_line(points, (number, line) => handle(number, lines.parse_point(line)))
    :osm(reader) => reader.each_point(handle)
  }
}

fn MapReader.each_item(edit self, handle: fn(osm.Item) fails io.Error) {
  match edit self {
    :plain(_, roads) =>
      each_line(roads, (number, line) => handle(:road(number, lines.parse_road(line))))
    :osm(reader) => reader.each_item(handle)
  }
}

fn run(options: Options, flag: fn(Finding) fails io.Error) -> Summary {
  // Every road that's read goes to the survey.
  claim after lines.parse_road returned road { Survey.add_road(road: road) called }

  // The survey has the regions that were read.
  claim before Survey.new(given) { read_regions returned given }

  var survey = Survey.new(read_regions(options.regions))
  var map = MapReader.open(options.map)
  var batch = List<(Int, lines.Point)>()
  spec var parsed = List<lines.Point>()
  map.each_point((line_number, point) => {
    invariant survey.has_only_points()
    invariant survey.given + batch.map(each => each.1) == parsed

    spec parsed += [point]
    batch.push((line_number, point))
    if batch.size == sparse.prefetch_batch {
      survey.add_points(batch, flag)
      batch.clear()
    }
  }) catch BadLine(bad) {
    survey.add_points(batch, flag)  // The lines before it may have conflicts.
    fail bad
  }

  survey.add_points(batch, flag)

  // Batching loses no point, and keeps their order, which decides each conflict.
  prove survey.given == parsed

  map.each_item(item => match item {
    :road(line_number, road) => if survey.add_road(line_number, road) is some(found) { flag(found) }
    :uses(points) => survey.mark_used(points)
  })

  survey.finish(flag)
}

fn list_finding(finding: Finding, options: Options, print: fn([u8]) fails io.Error) {
  claim options.summary or report.finding_line(finding) called

  if not options.summary { print(report.finding_line(finding)) }
}

fn main() -> u8 {
  // Nothing that the survey finds is dropped on its way to the report.
  claim after Survey.add_point returned some(found) { list_finding(found) called }
  claim after Survey.add_road returned some(found) { list_finding(found) called }
  claim every number: Int {
    not survey.flag_unused(number) called or list_finding(Finding.unused(number)) called
  }

  // The summary that's printed is the survey's own.
  claim before report.region_table(printed) { Survey.finish returned printed }
  claim before report.print_class_table(printed, _) { Survey.finish returned printed }
  claim before report.count_lines(printed) { Survey.finish returned printed }

  options = read_options() catch e { return cli.report(e) }
  io.with_stdout(print => {
    summary = run(options, finding => list_finding(finding, options, print))
    match options.map {
      :plain(_, _) => print(report.region_table(summary))
      :osm(_) => report.print_class_table(summary, print)
    }

    print(report.count_lines(summary))
  }) catch e {
    return match e {
      BadLine(bad) => {
        place = system.unquoted_line("{bad.file}:{bad.line_number}")
        io.report(1, "roadtotals: {place}: {bad.problem.message}")
      }
      io.Error(reason) => io.report(2, "roadtotals: {reason}")
    }
  }

  0
}
