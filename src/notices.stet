// Mail that tells a homeowner when there's something to look at. The crew may have mistyped the
// email address, so a notice has no street address and no price.
import error
import json { Json }
import smtp
import server/backend { Tx }
import server/jobs
import server/mail
import server/private_rows
import ./events { Event }
import ./ledger { Action }
import ./mail_settings { Mailer }
import ./pipe { Pipe, Stage }
import ./state { database }

// `bill` is the number of the bill that it's about, if it's about one.
data Notice {
  pipe_id: Text,
  to: Text,
  subject: Text,
  is_to_earlier_homeowner: Bool = false,
  bill: Int? = none,
  is_reminder: Bool = false,
}

Notice is Json { is_saved = true }

data Notices {}

Notices is jobs.Queue {
  name = "notices"
  Value = Notice
}

// An inspection finds many defects in a row, so those are only news once work is planned. A dig
// that has a charge is told of along with its bill.
fn subject_for(event: Event, stage: Stage) -> Text? {
  match event {
    :added | :transferred => "The county has an inspection report for your sewer pipe"
    :found(_) if stage is not :inspected => "A new defect was found in your sewer pipe"
    :lapsed(_, _) => "Your sewer repair agreement has lapsed"
    :booked(day) => "The dig at your sewer pipe is booked for {day.month}/{day.day}/{day.year}"
    :opened => "The county's trench at your sewer pipe is open"
    :finished(_, none) => "A dig at your sewer pipe is finished"
    :closed => "The county has closed its job on your sewer pipe"
    :reopened => "The county has reopened its job on your sewer pipe"
    else => none
  }
}

fn moves_job(event: Event) -> Bool { event is :booked(_) | :opened | :closed | :reopened }

// A change sends one mail, about the last of its events that's news. Lapses come last.
pub fn queue(edit tx: Tx, pipe_id: Str, pipe: Pipe, events: [Event]) {
  // Mail is retried in any order, so news of an earlier stage could arrive after this one's.
  stage_topic = "{pipe_id}/stage"
  if events.any(moves_job) { Notices {}.remove_for(edit tx, stage_topic) }

  for event in reverse events {
    subject = subject_for(event, pipe.stage) else continue
    topic = if moves_job(event) { stage_topic } else { pipe_id }
    return Notices {}.add(edit tx, topic, Notice { pipe_id, to: pipe.owner(), subject })
  }
}

// `was` is the pipe as it stood before its email address changed.
pub fn queue_for_earlier_homeowner(edit tx: Tx, pipe_id: Str, was: Pipe) {
  if not was.has_agreement() { return }
  subject = "Your sewer repair agreement has ended"
  notice = Notice { pipe_id, to: was.owner(), subject, is_to_earlier_homeowner: true }
  Notices {}.add(edit tx, pipe_id, notice)
}

pub type BillNews = issued | entered(Action) | overdue

fn subject_for_bill(number: Int, news: BillNews) -> Text {
  match news {
    :issued => "A dig at your sewer pipe is finished, and bill {number} has been issued for it"
    :entered(:payment(_)) => "A payment was recorded on your sewer repair bill {number}"
    :entered(:waiver(_)) => "An amount was waived on your sewer repair bill {number}"
    :entered(:reversal(_)) => "An entry was reversed on your sewer repair bill {number}"
    :overdue => "Your sewer repair bill {number} is overdue"
  }
}

pub fn queue_for_bill(edit tx: Tx, pipe_id: Str, to: Str, number: Int, news: BillNews) {
  (subject, is_reminder) = (subject_for_bill(number, news), news is :overdue)

  // Thousands of bills can come due at once. Under one topic, they don't hold up other mail.
  topic = if is_reminder { "reminders" } else { pipe_id }
  Notices {}.add(edit tx, topic, Notice { pipe_id, to, subject, bill: number, is_reminder })
}

const why_it_ended = "The county no longer has the pipe under this email address, which ends any agreement for work that wasn't finished. If that's a mistake, please contact the county."

// Sends notices until the server stops. account_mail logs what's wrong with the settings.
pub fn send_queued() {
  (mailer, site_url) = (mail_settings.mailer(), mail_settings.site_url()) catch _ { return }
  Notices {}.run_calls(database, :one_peer, job => send(mailer, site_url, job))
}

fn send(mailer: Mailer, site_url: Href, job: jobs.Job<Notice>) {
  Notice { pipe_id, to, subject, is_to_earlier_homeowner, bill, is_reminder } = job.value

  // The pipe may have gone to someone else while this waited.
  is_about_pipe = not is_to_earlier_homeowner and bill is none
  if is_about_pipe and database.state().pipes.get(pipe_id)?.owner != to { return }

  // Or the bill may have been paid.
  if is_reminder and bill is some(number) and is_settled(number) { return }

  address = smtp.Address.parse(to) else fail jobs.give_up(error.other("bad address"))
  link: Href = if bill is some(number) {
    "{site_url}/bills/{number}"
  } else {
    "{site_url}/pipes/{pipe_id}"
  }

  rest = if is_to_earlier_homeowner {
    why_it_ended
  } else {
    "To see it, sign in or create an account with this email address:\n{link}"
  }

  message = smtp.Mail {
    sender: smtp.Mailbox { name: "Whose Stretch of Sewer", address: mailer.sender },
    to: [smtp.Mailbox { name: "", address }],
    subject,
    text: "{subject}.\n\n{rest}\n",
  }

  jobs.require_sent(mail.try_send_smtp(mailer.relay, job.idempotency_key, message))
}

fn is_settled(number: Int) -> Bool {
  (_, stored) =
    database.state().bills.find(it => it.number, number) else panic("a bill is never removed")
  stored.read(private_rows.read_as(stored.owner))?.balance() == 0
}
