import ./bearings { Side, degree }
import ./lengths { foot }

fn point(east: Int, north: Int) -> Point { Point { east: east * foot, north: north * foot } }

fn stone(east: Int, north: Int) -> Candidate {
  at = point(east, north)
  Candidate { monument: Monument { id: "{east},{north}", description: "stone", at }, score: 100 }
}

fn by_id(candidate: Candidate) -> Candidate { Candidate { ..candidate, score: none } }

const plain = Settings { tolerance: foot }

fn new_chain(settings: Settings = plain) -> Chain { Chain.new(stone(0, 0).monument, settings) }

// Follows a call, with a catalog in which these stones fit every phrase.
fn Chain.follow_among(edit self, line: Str, stones: [Candidate]) -> Step {
  @follow(
    line,
    (_, near, radius) => stones.filter(each => {
      at = each.monument.at
      F64(at.east - near.east).hypot(F64(at.north - near.north)) <= F64(radius)
    }),
    id => stones.first_where(each => each.monument.id == id)?.monument,
  )
}

fn Step.finding(self) -> Finding? {
  if self is :ran(leg) { leg.finding } else { none }
}

test "the next call is measured from the accepted monument" {
  var chain = new_chain()
  stones = [stone(0, 101), stone(0, 302), stone(0, 299)]
  expect chain.follow_among("north 100 feet to a stone", stones).finding() == :accepted(stones[0])
  expect chain.follow_among("north 200 feet to a stone", stones).finding() == :accepted(stones[1])
  expect chain.corner == point(0, 302)
}

test "a rival on the opposite bearing makes a call ambiguous, and neither becomes the corner" {
  var chain = new_chain()
  stones = [stone(1, 100), stone(0, -101)]
  step = chain.follow_among("north 100 feet to a stone", stones)
  expect step.finding() == :ambiguous(copy stones[..]) and not step.is_resolved()
  expect chain.corner == point(0, 100)
}

test "a call with no match shows the candidate nearest its end, and the chain goes on" {
  var chain = new_chain()
  stones = [stone(0, -102), stone(0, 105), stone(200, 100)]
  step = chain.follow_among("north 100 feet to a stone", stones)
  expect step.finding() == :no_match(stones[1]) and not step.is_resolved()
  expect chain.follow_among("east 200 feet to a stone", stones[2..]).finding()
    == :accepted(stones[2])
}

test "a call back to the beginning has to agree like any other" {
  var chain = new_chain()
  expect chain.follow_among("north 100 feet", []).is_resolved()
  (feet, finding) = each((101, Finding.accepted(stone(0, 0))), (102, Finding.no_match(stone(0, 0))))
  expect chain.follow_among("south {feet} feet to the beginning", []).finding() == finding
}

test "so does its bearing, if there's a bearing tolerance" {
  var chain = new_chain(Settings { ..plain, bearing_tolerance: degree })
  expect chain.follow_among("north 100 feet", []).is_resolved()
  expect chain.follow_among("S 2 W 100 feet to the beginning", []) is :ran(leg)
    and leg.finding == :no_match(stone(0, 0))
    and leg.off_bearing == [stone(0, 0)]
}

test "nothing is accepted after a call that can't be read" {
  var chain = new_chain()
  stones = [stone(0, 100)]
  expect chain.follow_among("N 95 E 100 feet to a stone", stones) == :unreadable(:bad_angle)
  expect chain.follow_among("north 100 feet to a stone", stones) == :no_corner
  expect chain.follow_among("north 100 cubits", stones) == :unreadable(:bad_bearing)
}

test "the chain goes on past a call that the library couldn't answer" {
  var chain = new_chain()
  line = "north 100 feet to a stone{each("", " [use 0,100]")}"
  step = chain.follow(line, (_, _, _) => fail Trouble.crashed, _ => fail Trouble.crashed)
  expect step.finding() == :unanswered(:crashed) and not step.is_resolved()
  expect chain.follow_among("east 50 feet to a stone", [stone(50, 100)]).is_resolved()
}

test "the nearest candidate and the computed corner are those of the turned bearing" {
  var chain =
    new_chain(Settings { ..plain, declination: Declination { angle: 90 * degree, side: :west } })
  stones = [stone(-105, 0), stone(0, 102), stone(102, 0)]
  expect chain.follow_among("north 100 feet to a stone", stones).finding() == :no_match(stones[0])
  expect chain.corner == point(-100, 0)
}

test "a note picks one of two rivals, without a search" {
  var chain = new_chain()
  step = chain.follow(
    "north 100 feet to a stone [use 1,100]",
    (_, _, _) => panic("the phrase was looked up"),
    _ => stone(1, 100).monument,
  )
  expect step.finding() == :accepted(by_id(stone(1, 100))) and chain.corner == point(1, 100)
}

test "a note excuses no distance, and no other monument is taken instead" {
  var chain = new_chain()
  north = each(98, 102, 9000)
  target = each("", "to a point", "to a stone", "to the beginning")
  stones = [stone(0, 101), stone(0, north)]
  step = chain.follow_among("north 100 feet {target} [use 0,{north}]", stones)
  expect step.finding() == :no_match(by_id(stones[1])) and not step.is_resolved()
  expect chain.corner == point(0, 100)
}

test "nor does it excuse a bearing, if there's a bearing tolerance" {
  var chain = new_chain(Settings { ..plain, bearing_tolerance: degree })
  stones = [stone(0, 101), stone(100, 0)]
  expect chain.follow_among("north 100 feet to a stone [use 100,0]", stones) is :ran(leg)
    and leg.finding == :no_match(by_id(stones[1]))
    and leg.off_bearing == [by_id(stones[1])]
  expect chain.corner == point(0, 100)
}

test "a note on the closing call takes the place of the known corner" {
  var chain = new_chain()
  expect chain.follow_among("north 100 feet", []).is_resolved()
  (id, finding) =
    each(("1,0", Finding.accepted(by_id(stone(1, 0)))), ("0,0", Finding.unknown_id("0,0")))
  expect chain.follow_among("south 100 feet to the beginning [use {id}]", [stone(1, 0)]).finding()
    == finding
}

test "a note doesn't bring back a lost corner" {
  var chain = new_chain()
  stones = [stone(0, 100)]
  expect chain.follow_among("north 100 feet [use 0,100", stones) == :unreadable(:bad_note)
  expect chain.follow_among("north 100 feet [use 0,100]", stones) == :no_corner
}

type Spot = Int where -6 <= it <= 6
type Feet = Int where 0 <= it <= 8

table Heading | eastward: Int | northward: Int {
  north       | 0             | 1
  east        | 1             | 0
  south       | 0             | -1
  west        | -1            | 0
}

// On a grid of whole feet, these bearing tolerances need no trigonometry.
table Slack | angle: Angle? {
  unchecked | none
  exact     | 0
  diagonal  | 45 * degree
  square    | 90 * degree
}

// `along` and `across` are the feet from the corner, in the call's direction and to either side.
fn Slack.allows(self, along: Int, across: Int, feet: Int) -> Bool {
  (along - feet).pow(2) + across.pow(2) <= 1 or match self {
    :unchecked => true
    :exact => along >= 0 and across == 0
    :diagonal => along >= across.abs()
    :square => along >= 0
  }
}

test "a chain agrees with a plain model" (
  spots: List<(Spot, Spot)>,
  deed: List<(Heading, Feet, u8?)>,
  side: Side?,
) {
  slack = each(Slack.all)
  declination = side.map(toward => Declination { angle: 90 * degree, side: toward })
  stones = spots.map(((east, north)) => stone(east, north))
  var chain = new_chain(Settings { ..plain, bearing_tolerance: slack.angle, declination })
  var here = (0, 0)
  for (heading, feet, pick) in deed {
    var in_question = spots, note = ""
    if pick is some(number) {
      // The note names one of the stones, or else one that the catalog lacks.
      named = spots.get(Int(number) % (spots.size + 1))
      in_question = if named is some(spot) { [spot] } else { [] }
      note = if named is some((east, north)) { " [use {east},{north}]" } else { " [use X]" }
    }

    (eastward, northward) = match side {
      none => (heading.eastward, heading.northward)
      some(:east) => (heading.northward, -heading.eastward)
      some(:west) => (-heading.northward, heading.eastward)
    }

    var agreeing = List<Candidate>(), off_bearing = List<Candidate>()
    for (east, north) in in_question {
      along = (east - here.0) * eastward + (north - here.1) * northward
      across = (east - here.0) * northward - (north - here.1) * eastward
      if (F64(along.pow(2) + across.pow(2)).sqrt() - F64(feet)).abs() > 1.0 { continue }
      found = if pick is none { stone(east, north) } else { by_id(stone(east, north)) }
      if slack.allows(along, across, feet) { agreeing.push(found) } else { off_bearing.push(found) }
    }

    step = chain.follow_among("{heading} {feet} feet to a stone{note}", stones)
    finding = step.finding()
    here = if agreeing is [only] {
      (only.monument.at.east / foot, only.monument.at.north / foot)
    } else {
      (here.0 + eastward * feet, here.1 + northward * feet)
    }

    expect chain.corner == point(here.0, here.1)
    expect step is :ran(leg) and leg.off_bearing == off_bearing
    match agreeing.size {
      0 if note == " [use X]" => expect finding == :unknown_id("X")
      0 => expect finding is some(:no_match(_))
      1 => expect finding == :accepted(agreeing[0])
      else => expect finding == :ambiguous(agreeing)
    }
  }
}
