// How far the job has come, and the crew's buttons for moving it on.
import calls
import locale
import time
import widgets/dialog
import ../../src/pipe { Stage }
import ../../src/report { Report }
import ../../src/trench
import ./layout { Field }

const steps: List<Text> = ["Inspected", "Booked", "Trench open", "Closed"]

table step_of(stage: Stage) -> Int {
  :inspected => 0
  :booked(_) => 1
  :open      => 2
  :closed    => 3
}

pub fn is_past(day: time.Date, today: time.Date?) -> Bool { today is some(date) and day < date }

pub view StageSentence(stage: Stage) {
  var today = locale.local_date(Clock.now())

  {sentence(stage, @today)}
}

fn sentence(stage: Stage, today: time.Date?) -> Text {
  match stage {
    :inspected => "No dig day has been booked."
    :booked(day) if is_past(day, today) =>
      "The dig was booked for {locale.date(day)}, and is running late."
    :booked(day) => "The dig is booked for {locale.date(day, :full)}."
    :open => "The trench is open. Each offer ends when its dig is finished or the job is closed."
    :closed => "This job is closed."
  }
}

pub view JobPanel(report: Report) {
  live stage = report.job.stage

  <div class="card job">
    <ol aria-label="Progress">
      for i, step in steps key i {
        <li class.reached={i <= step_of(@stage)} aria-current={if i == step_of(@stage) { "step" }}>
          {step}
        </li>
      }
    </ol>
    <p><StageSentence stage={@stage}/></p>
    if not report.is_mine { <JobButtons report={report}/> }
  </div>
}

view JobButtons(report: Report) {
  live stage = report.job.stage
  live decision = calls.deciding_on(report.job)
  var is_booking = false

  fn open_trench() {
    is_sure = await dialog.confirm(
      "Open the trench?",
      detail: "The homeowner will be told. They can still agree, but can no longer withdraw.",
      accept: "Yes, open it",
    )
    if is_sure { await Server.trench.open(report.id, @decision.seen) }
  }

  fn close_job() {
    is_sure = await dialog.confirm(
      "Close this job?",
      detail: "Any offer that the homeowner hasn't taken up will end.",
      accept: "Yes, close it",
    )
    if is_sure { await Server.trench.close(report.id, @decision.seen) }
  }

  <div class="row no-print">
    if @stage is :closed {
      <button on.click={await Server.trench.reopen(report.id, @decision.seen)}>
        "Reopen the job"
      </button>
    } else {
      <button on.click={@is_booking = true}>
        if @stage is :inspected { "Book a day" } else { "Book another day" }
      </button>
      if report.digs.all(dig => dig.to_dig is none) {
        <button class.primary={@stage is :open} on.click={await close_job()}>
          "Close the job"
        </button>
      } else if @stage is not :open {
        <button class="primary" on.click={await open_trench()}>"Open the trench"</button>
      }
    }
  </div>
  if @is_booking {
    <dialog.Dialog aria-label="Book the dig" on.close={@is_booking = false}>
      <form
        on.submit={
          await Server.trench.book(report.id, @decision.seen, form)
          @is_booking = false
        }
      >
        <h2>"Book the dig"</h2>
        <Field label="Dig day" name="day" type="date" required autofocus/>
        <footer>
          <button type="button" on.click={@is_booking = false}>"Cancel"</button>
          <button class="primary">"Book it"</button>
        </footer>
      </form>
    </dialog.Dialog>
  }
}
