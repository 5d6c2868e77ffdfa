// roadtotals POINTS
//
// Reads each file once, a line at a time, so that only the tables have to fit in memory.
import cli
import io
import system
import ./lines
import ./points { Points }
import ./report { Finding, Summary }

// Adds up the length of mapped roads by region, and reports faults in the map.
data Options {
  points: cli.File,  // lines of NUMBER LATITUDE LONGITUDE
  summary: Bool,     // count the faults, but don't list them
}

Options is cli.Cli { points as "POINTS", summary as "-s --summary" }

type BadLine { file: Text, line_number: Int, problem: lines.Problem }

// Calls `handle` with the number and the bytes of each line that isn't blank or a comment.
fn each_line(file: cli.File, handle: fn(Int, [u8]) fails lines.Problem | io.Error) {
  var line_number = 0
  io.reader(file.path()).each_line(line => {
    line_number += 1
    if not lines.is_blank_or_comment(line) { handle(line_number, line) }
  }) catch lines.Problem(problem) {
    fail BadLine { file: file.text(), line_number, problem }
  }
}

fn read_points(file: cli.File, flag: fn(Finding) fails io.Error) -> Points {
  var points = Points.new()
  each_line(file, (line_number, line) => {
    point = lines.parse_point(line)
    if points.add(point.number, point.position) is some(kept) {
      flag(:conflict(line_number, point, kept))
    }
  })

  points
}

fn run(options: Options, print: fn([u8]) fails io.Error) {
  var summary = Summary {}
  points = read_points(options.points, finding => {
    summary.count(finding)
    if not options.summary { print(finding.line()) }
  })

  summary.points = points.count()
  summary.slots = points.slot_count()
  summary.point_bytes = points.bytes_spent()
  print(summary.lines())
}

fn main() -> u8 {
  options = cli.read<Options>("roadtotals") catch e { return cli.report(e) }
  io.with_stdout(print => run(options, print)) catch e {
    return match e {
      BadLine(bad) => {
        place = system.unquoted_line("{bad.file}:{bad.line_number}")
        io.report(1, "roadtotals: {place}: {bad.problem.message}")
      }
      io.Error(reason) => io.report(2, "roadtotals: {reason}")
    }
  }

  0
}
