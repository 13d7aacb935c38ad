import ./samples { fitting, fix, may }
import ./tracks { Positions, assemble }

test "an animal that changed collars is still one animal" {
  fittings = [Fitting { ..fitting("C2", "A", 5), herd: "Ahiak" }, fitting("C1", "A", 0, 5)]
  var positions: Positions = Map()
  positions["C1"] = [fix(1, 0.0)]
  positions["C2"] = [fix(6, 1.0)]
  expect by_animal(assemble(fittings, positions, may()), OtherHerds(fittings, may(), none))
    == [Animal { id: "A", herd: "Ahiak", fixes: [fix(1, 0.0), fix(6, 1.0)] }]
}
