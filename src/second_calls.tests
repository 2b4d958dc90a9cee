import sim
import ./calls { read_call }
import ./written_numbers { Figures }

test "a second call on the line isn't taken for part of a phrase" {
  expect read_call("N 1 E 2 rods to a stone; thence S 1 W 2 rods to an oak") fails :two_calls
}

const targets: List<Text> = [
  "",
  "a post",
  "a point",
  "Miller's piñón",
  "a stake 15 feet to the west of an oak",
  "the point of beginning, containing 4 acres",
]

const headings: List<Text> = [
  "north", "due South", "E.", "w", "S", "N 45 E", "N45ºW", "S. 12°30'15\"W", "south 1½ deg. east",
]

const joins: List<Text> = [" ", "; then ", ",", ". ", " (", " and ", "—", " '", "\u{a0}"]

fn some_distance(figures: Figures) -> Text {
  before = sim.one_of(["", " ", ", a distance of "])
  unit = sim.one_of([" chains", "ft.", " Rods and 5 links", " poles, more or less,"])
  "{before} {figures.spelled().0}{unit}"
}

test "whatever can be read as a call is never part of another's phrase" (figures: Figures) {
  for bearing in headings {
    second = "{bearing}{some_distance(figures)} {sim.one_of(["to", "TO"])} a stone"
    expect read_call(second).target == :phrase("a stone")

    for target in targets {
      rest = sim.one_of(["", " 2 rods north of an oak", " next to the road"])
      expect read_call("N 1 E 2 rods to {target}{sim.one_of(joins)}{second}{rest}") fails :two_calls
    }
  }
}

test "a phrase may have anything less than a bearing, a distance and a \"to\"" (figures: Figures) {
  bearing = sim.one_of(headings)
  distance = some_distance(figures)
  remarks = [
    "{distance} to the {bearing}",
    "an oak bears {bearing}{distance}",
    "{bearing}{distance} toward an oak",
    "{bearing}{distance} from the road to the mill",
    "{bearing} to the road,{distance} to the mill",
    "{bearing} of the road{distance} to the mill",
    "{bearing} 9 to the mill",
    "by Miller{sim.one_of(["'s", "’s", " & Co.'s", " lot 12's"])}{distance} to the west",
    "by a {sim.one_of(["piñón", "cafés", "pin\u{303}o\u{301}n", "pine"])}{distance} to the west",
  ]

  for remark in remarks {
    expect read_call("N 1 E 2 rods to a post, {remark}").target is :phrase(_)
    expect read_call("N 1 E 2 rods to the beginning, {remark}").target == :beginning
  }
}
