// The crew's forms for adding a pipe and for correcting its details.
import calls
import editing { Draft }
import router
import widgets/dialog
import ../../share/feet { Distance, Length }
import ../../share/refusals
import ../../share/room
import ../../src/pipes { Details }
import ../../src/report { Report }
import ./lapse_warnings { LapseWarnings }
import ./layout { Field, Shell }
import ../../src/account
import ./words { dollars }

view NewPipeScreen() at "/pipes/new" in Shell {
  live me = await Server.account.me()
  var draft = Draft<Details>.blank()

  <title>"Add a pipe"</title>
  <hgroup><h1>"Add a pipe"</h1><p>"You'll record its defects next."</p></hgroup>
  if @me.is_crew {
    <form
      class="card short-form"
      edits={edit @draft}
      key={1}
      on.submit={
        id = await Server.pipes.add(form)
        router.push("/pipes/{id}")
      }
    >
      <DetailsFields details={edit @draft}/>
      <footer>
        <button type="button" on.click={router.push("/")}>"Cancel"</button>
        <button class="primary">"Add pipe"</button>
      </footer>
    </form>
  } else {
    <p class="empty">"Only the county's crew can add a pipe."</p>
  }
}

view EditPipeScreen(id: Text) at "/pipes/{id}/edit" in Shell {
  live saved = await Server.pipes.details_to_edit(id)
  live report = await Server.pipes.report(id)
  live decision = calls.deciding_on(@saved)
  var draft = Draft.of(@saved)

  fn remove() {
    is_sure = await dialog.confirm(
      "Remove {@saved.address}?",
      detail: "This is for a pipe that was added by mistake, and has no defects.",
      accept: "Yes, remove it",
      is_destructive: true,
    )
    if not is_sure { return }
    await Server.pipes.remove(id, @decision.seen)
    router.push("/")
  }

  <title>"Edit {@saved.address}"</title>
  <h1>"Edit {@saved.address}"</h1>
  <form
    class="card short-form"
    edits={edit @draft}
    key={id}
    on.submit={
      await Server.pipes.update(id, form)
      router.push("/pipes/{id}")
    }
  >
    <DetailsFields details={edit @draft}/>
    if @draft.owner_email.value() is some(email) and email != @saved.owner_email {
      <NewHomeownerWarning report={@report}/>
    } else if (@draft.county_line.value(), @draft.length.value()) is (some(line), some(length)) {
      <NewLineWarning report={@report} line={line} length={length}/>
    }
    <footer>
      <button type="button" on.click={router.push("/pipes/{id}")}>"Cancel"</button>
      <button class="primary">"Save"</button>
    </footer>
  </form>
  <p><button class="link" on.click={await remove()}>"Remove this pipe"</button></p>
}

// A new email address means a new homeowner, even if the crew only meant to correct it.
view NewHomeownerWarning(report: Report) {
  (agreed, charged) = (report.totals.agreed, report.totals.charged)

  if agreed > 0 and report.job.stage is :open {
    <p class="alert danger" role="status">{refusals.new_email_in_open_trench}</p>
  } else if agreed > 0 or charged > 0 {
    <p class="alert warning" role="status">
      "A new email address means a new homeowner."
      if agreed > 0 { " {dollars(agreed)} in agreements will end." }
      if charged > 0 {
        " {dollars(charged)} in charges stays with {report.details.owner_email}."
      }
    </p>
  }
}

// An edit that would be refused lapses nothing.
view NewLineWarning(report: Report, line: Distance, length: Length) {
  has_finished_dig = report.digs.any(dig => dig.finished_at is not none)
  can_move = room.can_move_line(line, length, report.forecast.defective_feet(), has_finished_dig)
  lapsing = report.forecast.if_line_moved(line)

  if can_move and not lapsing.is_empty() {
    <div class="stack" role="status"><LapseWarnings lapsing={lapsing}/></div>
  }
}

view DetailsFields(edit details: Draft<Details>) {
  <Field label="Street address" value={edit @details.address} required autocomplete="off"/>
  <Field
    label="Homeowner's name"
    hint="Change this too if the pipe changes hands."
    value={edit @details.owner_name}
    required
    autocomplete="off"
  />
  <Field
    label="Homeowner's email"
    hint="Whoever signs in with this address sees the pipe, and answers for it."
    type="email"
    value={edit @details.owner_email}
    required
    autocomplete="off"
  />
  <div class="pair">
    <Field
      label="Pipe length (ft)"
      hint="From the house to the main."
      inputmode="numeric"
      value={edit @details.length}
      required
    />
    <Field
      label="County line (ft)"
      hint="From the house to where the county's part begins."
      inputmode="numeric"
      value={edit @details.county_line}
      required
    />
  </div>
}
