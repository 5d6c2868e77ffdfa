fn point_at(number: Int, latitude: earth.Latitude, is_tagged: Bool = false) -> Point {
  Point { number, position: Position { latitude, longitude: 0 }, is_tagged }
}

fn unused_in(take survey: Survey) -> List<Finding> {
  var findings = List<Finding>()
  _ = survey.finish(finding => findings.push(finding))
  findings
}

test "a tag on any of a point's nodes makes it used, even on one that conflicts" {
  var survey = Survey.new(Regions.new([]))
  tagged = each(0..4)
  for i, latitude in [0, 0, 1] { _ = survey.add_point(i, point_at(7, latitude, i == tagged)) }
  expect unused_in(survey) == if tagged == 3 { [:unused(7)] } else { [] }
}

test "a point that's named by something other than a road is used" {
  var survey = Survey.new(Regions.new([]))
  for number in 1..=3 { _ = survey.add_point(number, point_at(number, 0)) }
  survey.mark_used([3, 99, 1, 3])
  expect survey.counts == Counts {}
  expect unused_in(survey) == [:unused(2)]
}

fn survey_of_primary_roads() -> Survey {
  var survey = Survey.new(Regions.new([]), Set.of<Text>(["primary"]))
  for number in 1..=3 { _ = survey.add_point(number, point_at(number, 0)) }
  survey
}

test "a road that's passed over isn't measured, but still names and lacks points" {
  var survey = survey_of_primary_roads()
  road = Road { number: 7, points: [1, 2, 99], class: each("primary_link", "Primary", "prim") }
  expect survey.add_road(1, road) == :missing(7, [99])
  expect survey.counts == Counts { passed_over_roads: 1, roads_with_missing_points: 1 }
  expect survey.totals.overall() == Total {} and survey.totals.by_class.overall.is_empty()
  expect unused_in(survey) == [:unused(3)]
}

test "a repeat is neither measured nor passed over, whatever the class of either road" {
  var survey = survey_of_primary_roads()
  (first, second) = (each("primary", "steps"), each("primary", "steps"))
  expect survey.add_road(1, Road { number: 7, points: [1, 2], class: first }) is none
  expect survey.add_road(2, Road { number: 7, points: [2, 3, 99], class: second })
    == :repeat(2, 7, 1)
  measured = Int(first == "primary")
  expect survey.counts
    == Counts { roads: measured, passed_over_roads: 1 - measured, repeated_roads: 1 }
  expect survey.totals.overall().segments == measured
  expect unused_in(survey) == [:unused(3)]
}
