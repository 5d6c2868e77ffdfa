// roadtotals POINTS ROADS REGIONS
// roadtotals --osm [--only LIST] MAP REGIONS
//
// Passes the input files through a survey, and prints its report.
import cli
import io
import system
import ./command_line { Options, read_options }
import ./input
import ./lines
import ./problems { BadLine }
import ./report
import ./survey { Finding, Summary, Survey }
import ./totals { Total }

fn run(options: Options, print: fn([u8]) fails io.Error) -> Summary {
  // Every road that's read goes to the survey.
  claim after lines.parse_road returned road { Survey.add_road(road: road) called }

  // The survey has the regions that were read, and the classes that were asked for.
  claim before Survey.new(given, only) {
    input.read_regions returned given and identical(only, options.only)
  }

  claim if succeeds { identical(result.only, options.only) }

  claim if succeeds { last Survey.finish returned own and identical(own, result) }

  // With --osm, no segment lacks a class, so a region's classes add up to its total.
  claim if succeeds and options.map_files is :osm(_) {
    every region, row in result.by_region {
      result.by_class.segments_of_region(region) == row.1.segments
        and result.by_class.mm_of_region(region) == row.1.mm
    }
  }

  // None of that total is from a class that wasn't asked for.
  claim if succeeds and options.only is some(listed) {
    every region in 0..result.by_region.size {
      every class: Text {
        listed.has(class) or result.by_class.total_of(region, class) == Total {}
      }
    }
  }

  var survey = Survey.new(input.read_regions(options.regions), options.only)
  read_map(edit survey, options, print)
  survey.finish(finding => list_finding(finding, options, print))
}

fn read_map(edit survey: Survey, options: Options, print: fn([u8]) fails io.Error) {
  proved require survey.has_only_points() and survey.given == []

  // main's claims that every finding is listed are proved from these two. The readers can't make
  // them, since they don't know what `flag` does, and from main their loops are too deep to follow.
  claim after Survey.add_point returned some(found) { list_finding(found) called }
  claim after Survey.add_road returned some(found) { list_finding(found) called }

  match options.map_files {
    :plain(points, roads) =>
      input.read_plain(edit survey, points, roads, finding => list_finding(finding, options, print))
    :osm(file) =>
      input.read_osm(edit survey, file, finding => list_finding(finding, options, print))
  }
}

fn list_finding(finding: Finding, options: Options, print: fn([u8]) fails io.Error) {
  claim options.summary or report.finding_line(finding) called

  if not options.summary { print(report.finding_line(finding)) }
}

fn main() -> u8 {
  // Nothing that the survey finds is dropped on its way to the report.
  claim after Survey.add_point returned some(found) { list_finding(found) called }
  claim after Survey.add_road returned some(found) { list_finding(found) called }
  claim every number: Int {
    not survey.flag_unused(number) called or list_finding(Finding.unused(number)) called
  }

  // The summary that's printed is the survey's own.
  claim before report.print_summary(printed, _, _) {
    last Survey.finish returned own and identical(own, printed)
  }

  options = read_options() catch e { return cli.report(e) }
  io.with_stdout(print => {
    summary = run(options, print)
    report.print_summary(summary, options.map_files is :osm(_), print)
  }) catch e {
    return match e {
      BadLine(bad) => {
        place = system.unquoted_line("{bad.file}:{bad.line_number}")
        io.report(1, "roadtotals: {place}: {bad.problem.message}")
      }
      io.Error(reason) => io.report(2, "roadtotals: {reason}")
    }
  }

  0
}
