import ./samples { fitting, hour }

test "a reused collar belongs to each animal in turn, and to nobody in between" {
  first = fitting("C1", "A", 0, 10)
  second = fitting("C1", "B", 20, 30)
  third = fitting("C1", "C", 30)
  collar = history([third, fitting("C2", "D", -5), first, second], "C1")
  expect collar.wearer(hour(each(-1, 10, 19))) == :nobody
  expect collar.wearer(hour(0)) == :known(first)
  expect collar.wearer(hour(29)) == :known(second)
  expect collar.wearer(hour(30)) == :known(third)
  expect collar.wearer(hour(1_000_000)) == :known(third)
}

test "a missing removal puts both entries in doubt, from start to end" {
  register = [fitting("C1", "A", 0), fitting("C1", "B", 20, 30)]
  expect history(register, "C1").wearer(hour(each(5, 25, 40))) == :disputed
}

test "an animal can change collars, but can't wear two" {
  new = fitting("C2", "A", 10)
  expect history([fitting("C1", "A", 0, 10), new], "C2").wearer(hour(10)) == :known(new)
  expect history([fitting("C1", "A", 0, 11), new], "C2").wearer(hour(10)) == :disputed
}

test "an entry that's only repeated isn't a contradiction" {
  entry = fitting("C1", "A", 0)
  expect history([entry, entry], "C1").wearer(hour(1)) == :known(entry)
}

test "an entry whose dates are backward still shows that the collar was reused" {
  register = [fitting("C1", "A", 0), fitting("C1", "B", 30, 20)]
  expect history(register, "C1").wearer(hour(25)) == :disputed
}

test "an empty register has no wearers" { expect history([], "C1").wearer(hour(0)) == :nobody }
