fn at(name: Str) -> Square { Square.from_name(name) else panic("not a square") }

fn empty_plan() -> Plan {
  Plan(Yard(["T.X.Y.C", "~#/....", ".......", ".......", "......."], [('X', -3), ('Y', 2)], 2))
}

test "a deflector goes only on grass" {
  var plan = empty_plan()
  expect plan.place(at(each("a1", "c1", "g1", "a2", "b2", "c2")), :rising) fails :not_grass
}

test "deflectors run out, but can be turned and moved" {
  var plan = empty_plan()
  plan.place(at("a3"), :rising)
  plan.place(at("b3"), :rising)
  expect plan.place(at("c3"), :rising) fails :no_deflector_left

  plan.place(at("b3"), :falling)
  expect plan.tile(at("b3")) == :deflector(:falling)

  plan.remove(at("a3"))
  plan.place(at("c3"), :rising)
  expect plan.tile(at("a3")) == :grass
}

test "the yard's own deflectors stay" {
  var plan = empty_plan()
  expect plan.remove(at("c2")) fails :no_deflector_there
}

test "an arrival is declared once, at a hoop that sends back" {
  var plan = empty_plan()
  plan.declare(7, 'X', :east)
  plan.declare(7, 'X', :west)
  expect plan.declare(7, 'X', :east) fails :already_declared
  expect plan.declare(7, 'Y', :east) fails :hoop_sends_forward
  expect plan.declare(7, 'Z', :east) fails :no_such_hoop

  plan.retract(7, 'X', :east)
  expect plan.retract(7, 'X', :east) fails :not_declared
  expect plan.arrivals.map(arrival => arrival.heading) == [:west]
}

fn declared(plan: Plan) -> List<Text> {
  plan.arrivals.map(
    each => "{each.day} {each.hoop.letter} {each.hoop.square.name()} {each.hoop.shift}"
  )
}

test "nothing is put on the thrower, the catcher or one of the player's deflectors" (piece: Piece) {
  var plan = empty_plan()
  plan.place(at("a3"), :rising)
  expect plan.put(at(each("a1", "g1", "a3")), piece) fails :square_in_use
}

test "a deflector that's put is the yard's own" {
  var plan = empty_plan()
  plan.put(at("a2"), :deflector(:falling))
  expect plan.tile(at("a2")) == :deflector(:falling)
  expect plan.remove(at("a2")) fails :no_deflector_there
}

test "the thrower, the catcher and a hoop leave grass behind" {
  var plan = empty_plan()
  plan.put(at("a2"), :thrower)
  plan.put(at("b2"), :catcher)
  plan.put(at("c2"), :hoop('Y', -1))
  expect plan.tile(at(each("a1", "g1", "e1"))) == :grass
  expect plan.yard.thrower == at("a2")
}

test "declarations stay with a hoop that moves or changes its days" {
  var plan = empty_plan()
  plan.declare(7, 'X', :east)
  plan.put(at("c1"), :hoop('X', -5))
  expect declared(plan) == ["7 X c1 -5"]

  plan.put(at("e1"), :hoop('X', -28))
  expect declared(plan) == ["7 X e1 -28"]
}

test "declarations go when their hoop is replaced or sends forward" {
  var plan = empty_plan()
  plan.put(at("e1"), :hoop('Y', -2))
  plan.declare(7, 'X', :east)
  plan.declare(8, 'Y', :east)
  plan.put(at("c1"), each(Piece.grass, Piece.thrower, Piece.hoop('W', -3), Piece.hoop('X', 3)))
  expect declared(plan) == ["8 Y e1 -2"]

  plan.put(at("c3"), :hoop('X', -3))
  expect declared(plan) == ["8 Y e1 -2"]
}

test "the yard never gives fewer deflectors than are placed" {
  var plan = empty_plan()
  plan.place(at("a3"), :rising)
  expect plan.allow(0) fails :too_many_placed

  plan.allow(1)
  expect plan.place(at("b3"), :rising) fails :no_deflector_left
}

test "a plan is flipped along with its yard, and keeps its days" {
  var plan = empty_plan()
  plan.place(at("a3"), :rising)
  plan.place(at("d4"), :falling)
  plan.aim(Throw { day: 13, heading: :east })
  plan.declare(7, 'X', :west)
  plan.declare(8, 'X', :north)

  image = plan.mirrored()
  expect image.yard == plan.yard.mirrored()
  expect image.deflectors == Map.of_pairs([(at("g3"), Slant.falling), (at("d4"), Slant.rising)])
  expect image.throw == Throw { day: 13, heading: :west }
  expect declared(image) == ["7 X e1 -3", "8 X e1 -3"]
  expect image.arrivals.map(arrival => arrival.heading) == [:east, :north]
  expect image.mirrored() == plan
}
