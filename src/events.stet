// What can happen to a pipe.
import time
import ../share/defects { Finding }
import ../share/digs { Gap }
import ../share/feet { Distance, Stretch }
import ../share/terms { Usd }
import ./pipe { Details, Pipe }

pub type Event =
  | added
  | corrected
  | moved_line(from: Distance, to: Distance)
  | transferred
  | found(Finding)
  | removed(Finding)
  | regrouped(Gap)
  | agreed(feet: Stretch, price: Usd)
  | declined(Stretch)
  | withdrew(Stretch)
  | lapsed(feet: Stretch, price: Usd)
  | booked(time.Date)
  | opened
  | finished(feet: Stretch, charge: Usd?)
  | closed
  | reopened
  | extended(feet: Stretch, price: Usd)

// What it means to give a pipe these details.
pub fn of_edit(pipe: Pipe, now: Details) -> List<Event> {
  claim result.has(:transferred) == (pipe.details.owner_email != now.owner_email)

  was = pipe.details
  var events = List<Event>()
  if was != Details { ..now, county_line: was.county_line, owner_email: was.owner_email } {
    events.push(:corrected)
  }

  if was.county_line != now.county_line {
    events.push(:moved_line(was.county_line, now.county_line))
    if pipe.stage is :closed { events.push(:reopened) }
  }

  if was.owner_email != now.owner_email { events.push(:transferred) }
  events
}
