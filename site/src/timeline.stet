// A pipe's history, which the homeowner and the crew both read.
import locale
import ../../src/events { Event }
import ../../src/history { History }
import ./words { dollars }

pub view Timeline(history: History, on.show_older) {
  <h2>"History"</h2>
  <ol class="timeline">
    for i, line in history.lines key i {
      <li class.lapse={line.event is :lapsed(_, _)}>
        <p>{sentence(line.event)}</p>
        <small class="muted">
          {locale.date_time(line.at)}
          if line.author is some(name) { " · {name}" }
        </small>
      </li>
    }
  </ol>
  if history.has_older {
    <button class="no-print" on.click={on.show_older()}>"Show older"</button>
  }
}

fn sentence(event: Event) -> Text {
  match event {
    :added => "The inspection began."
    :corrected => "The pipe's details were corrected."
    :moved_line(from, to) => "The county line was moved from {from} ft to {to} ft."
    :transferred => "The homeowner's email address was changed, which cleared any answers."
    :found(finding) => "Found: {finding.label()}."
    :removed(finding) => "Removed: {finding.label()}."
    :regrouped(gap) => "The digs were redrawn for the county's new gap of {gap} ft."
    :agreed(feet, price) => "The homeowner agreed to {dollars(price)} for {feet.label()}."
    :declined(feet) => "The homeowner declined the repair of {feet.label()}."
    :withdrew(feet) => "The homeowner withdrew their agreement for {feet.label()}."
    :lapsed(feet, price) => "The agreement to {dollars(price)} for {feet.label()} lapsed."
    :extended(feet, price) =>
      "The agreement to {dollars(price)} now covers {feet.label()}, at the same price."
    :booked(day) => "The dig was booked for {locale.date(day)}."
    :opened => "The trench was opened."
    :finished(feet, some(charge)) => "Repaired {feet.label()}, with a charge of {dollars(charge)}."
    :finished(feet, none) => "Repaired {feet.label()}, with no charge."
    :closed => "The job was closed."
    :reopened => "The job was reopened."
  }
}
