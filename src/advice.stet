// Works out the declination that fits the monuments that were accepted. No verdict depends on it.
import ./grid { Course }
import ./lengths { foot }
import ./traverse { Leg, Step }

const shortest_line = 100 * foot
const half_circle = 180 * 3600

// Each turn is in seconds of arc, with east positive, from a bearing as written to its monument.
pub type Advice { pub readonly turns: List<Int>, is_at_computed_corner: Bool }

pub fn Advice.new() -> Advice { Advice { turns: [], is_at_computed_corner: false } }

// This has to see every call, in order, to know where the next one starts.
pub fn Advice.observe(edit self, step: Step) {
  if step is :ran(leg) and not @is_at_computed_corner and turn_of(leg) is some(turn) {
    @turns.push(turn)
  }

  @is_at_computed_corner = step is not :ran(Leg { finding: :accepted(_), .. })
}

fn turn_of(leg: Leg) -> Int? {
  :accepted(chosen) = leg.finding else return none
  if leg.course.distance < shortest_line { return none }
  as_written = Course { ..leg.course, bearing: leg.written }
  seconds = try as_written.misfit(leg.from, chosen.monument.at).seconds()
  if seconds == -half_circle { half_circle } else { seconds }
}

// The median turn, or the more westerly of the two in the middle.
pub fn Advice.declination(self) -> Int? {
  claim (result is none) == @turns.is_empty()
  claim if result is some(median) {
    @turns.has(median)
      and 2 * @turns.count(turn => turn < median) < @turns.size
      and 2 * @turns.count(turn => turn > median) <= @turns.size
  }

  if @turns.is_empty() { none } else { @turns.sorted()[(@turns.size - 1) / 2] }
}
