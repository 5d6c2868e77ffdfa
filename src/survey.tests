fn point_at(number: Int, latitude: earth.Latitude, is_tagged: Bool = false) -> Point {
  Point { number, position: Position { latitude, longitude: 0 }, is_tagged }
}

fn unused_in(take survey: Survey) -> List<Finding> {
  var findings = List<Finding>()
  _ = survey.finish(finding => findings.push(finding))
  findings
}

test "a tag on any of a point's nodes makes it used, even on one that conflicts" {
  var survey = Survey.new(Regions.new([]))
  tagged = each(0..4)
  for i, latitude in [0, 0, 1] { _ = survey.add_point(i, point_at(7, latitude, i == tagged)) }
  expect unused_in(survey) == if tagged == 3 { [:unused(7)] } else { [] }
}

test "a point that's named by something other than a road is used" {
  var survey = Survey.new(Regions.new([]))
  for number in 1..=3 { _ = survey.add_point(number, point_at(number, 0)) }
  survey.mark_used([3, 99, 1, 3])
  expect survey.counts == Counts {}
  expect unused_in(survey) == [:unused(2)]
}
