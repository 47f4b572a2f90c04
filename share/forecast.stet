// Which agreements the crew's next change to a pipe would lapse. The page works this out as they
// type, by the rules that the server goes by.
import ./digs { Gap }
import ./feet { Distance, Foot, Stretch }
import ./plans { Answer, Plan }

// Where an unrepaired defect is.
pub data Spot { number: Int, at: Foot }

pub data Forecast { spots: List<Spot>, gap: Gap, county_line: Distance, answers: List<Answer> }

pub fn Forecast.defective_feet(self) -> List<Foot> { @spots.map(spot => spot.at) }

fn Forecast.plan(self, defective_feet: [Foot]) -> Plan {
  Plan { digs: digs.group(defective_feet, @gap), county_line: @county_line }
}

fn Forecast.plan_with(self, foot: Foot) -> Plan { @plan(@defective_feet() + [foot]) }

// The dig that a defect at this foot would be in.
pub fn Forecast.dig_if_recorded(self, foot: Foot) -> Stretch {
  @plan_with(foot).digs.first_where(dig => dig.has(foot)) else panic("every defect is in a dig")
}

pub fn Forecast.if_recorded(self, foot: Foot) -> List<Answer> {
  plan = @plan_with(foot)

  // A finding reopens the offers that had closed, so those are in no agreement's way.
  answers = @answers.filter(answer => answer.choice is not :closed)
  plan.lapsing(answers).filter(answer => plan.extension_of(answer, answers) is none)
}

pub fn Forecast.if_removed(self, number: Int) -> List<Answer> {
  var left = @defective_feet()
  left.remove(@spots.find_where(spot => spot.number == number) else return [])
  @plan(left).lapsing(@answers)
}

pub fn Forecast.if_line_moved(self, county_line: Distance) -> List<Answer> {
  Plan { ..@plan(@defective_feet()), county_line }.lapsing(@answers)
}
