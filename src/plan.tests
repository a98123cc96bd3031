fn at(name: Str) -> Square { Square.from_name(name) else panic("not a square") }

fn empty_plan() -> Plan {
  Plan(Yard(["T.X.Y.C", "~#/....", ".......", ".......", "......."], [('X', -3), ('Y', 2)], 2))
}

test "a deflector goes only on grass" {
  var plan = empty_plan()
  expect plan.place(at(each("a1", "c1", "g1", "a2", "b2", "c2")), :rising) fails :not_grass
}

test "deflectors run out, but can be turned and moved" {
  var plan = empty_plan()
  plan.place(at("a3"), :rising)
  plan.place(at("b3"), :rising)
  expect plan.place(at("c3"), :rising) fails :no_deflector_left

  plan.place(at("b3"), :falling)
  expect plan.tile(at("b3")) == :deflector(:falling)

  plan.remove(at("a3"))
  plan.place(at("c3"), :rising)
  expect plan.tile(at("a3")) == :grass
}

test "the yard's own deflectors stay" {
  var plan = empty_plan()
  expect plan.remove(at("c2")) fails :no_deflector_there
}

test "an arrival is declared once, at a hoop that sends back" {
  var plan = empty_plan()
  plan.declare(7, 'X', :east)
  plan.declare(7, 'X', :west)
  expect plan.declare(7, 'X', :east) fails :already_declared
  expect plan.declare(7, 'Y', :east) fails :hoop_sends_forward
  expect plan.declare(7, 'Z', :east) fails :no_such_hoop

  plan.retract(7, 'X', :east)
  expect plan.retract(7, 'X', :east) fails :not_declared
  expect plan.arrivals.map(arrival => arrival.heading) == [:west]
}
