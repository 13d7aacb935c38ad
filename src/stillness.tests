import ./samples { fix }

fn every_hours(step: Int, kms: [F64]) -> List<Fix> {
  List.filled_by(kms.size, at => fix(at * step, kms[at]))
}

test "a collar is still from the fix where it stopped" {
  expect find_stop(every_hours(24, [0.0, 5.0, 9.0, 9.02, 8.95, 9.09])) == 2
}

test "a rest of under three days isn't a stop, however many fixes it has" {
  expect find_stop(every_hours(1, List.filled(72, 0.0))) is none
  expect find_stop(every_hours(1, List.filled(73, 0.0))) == 0
}

test "an animal that grazes slowly onward isn't still" {
  expect find_stop(every_hours(24, [0.0, 0.04, 0.08, 0.12, 0.16, 0.2])) is none
}

test "two stray fixes don't hide a still collar, but three mean that it left and came back" {
  expect find_stop(every_hours(24, [0.0, 0.0, 0.4, 0.3, 0.0])) == 0
  expect find_stop(every_hours(24, [0.0, 0.0, 0.4, 0.8, 0.3, 0.0])) is none
}

test "two fixes are too few to tell" {
  expect find_stop([]) is none
  expect find_stop(every_hours(120, [0.0, 0.0])) is none
  expect find_stop(every_hours(120, [0.0, 0.0, 0.0])) == 0
}
