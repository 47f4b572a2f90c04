// Setting a scene's clock.
import time
import server/scenarios { checkpoint, move_clock }

// A time in 2027, such as "06-01T09:00".
pub fn at(day_and_time: Str) -> Moment {
  time.parse("2027-{day_and_time}:00Z") else panic("that isn't a time")
}

// A session ends within a month, so sign in again after a long jump.
pub fn jump_to(moment: Moment) { move_clock(Duration.from_ms(moment.ms() - checkpoint().at)) }
