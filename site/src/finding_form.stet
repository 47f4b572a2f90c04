// The form in which the crew record one defect after another.
import widgets/toasts
import ../../share/defects { Finding, Kind, Severity }
import ../../share/digs
import ../../share/feet { Foot }
import ../../src/findings
import ../../src/report { Report }
import ./layout { Field }
import ./words { dollars }

pub view FindingForm(report: Report) {
  var typed: Foot? = none

  fn record(finding: Finding) {
    await Server.findings.record(report.id, finding)
    toasts.show("Recorded: {finding.label()}", kind: :success)
  }

  <h2>"Record a defect"</h2>
  <form
    class="card"
    on.submit={
      await record(form)
      form.reset()
      @typed = none
      Window.focus("distance")
    }
  >
    <Field
      label="Feet from the house"
      id="distance"
      name="at"
      inputmode="numeric"
      required
      autocomplete="off"
      value={edit @typed}
    />
    if @typed is some(foot) and foot < report.details.length {
      <Preview report={report} foot={foot}/>
    }
    <div class="pair">
      <label>
        "Kind"
        <select name="kind">
          for kind in Kind.all { <option value={kind.name}>{kind.label}</option> }
        </select>
      </label>
      <label>
        "Severity"
        <select name="severity" value="moderate">
          for severity in Severity.all { <option value={severity.name}>{severity.label}</option> }
        </select>
      </label>
    </div>
    <Field label="Note" hint="Optional. The homeowner can read it." name="note" autocomplete="off"/>
    <button class="primary">"Record defect"</button>
  </form>
}

// A lapse can't be undone, so the crew see what a distance would do before they record it.
view Preview(report: Report, foot: Foot) {
  live unfinished = report.digs.filter(dig => dig.finished_at is none)
  live found = @unfinished.flat_map(dig => dig.defects.map(defect => defect.finding.at))
  live regrouped = digs.group(@found + [foot], report.terms.gap)

  joined = @regrouped.first_where(feet => feet.has(foot)) else return
  private = joined.private_part(report.details.county_line)

  <div class="stack preview" role="status">
    <p class="muted">"It would be in a dig at {joined.label()}."</p>
    for dig in @unfinished if dig.feet.overlaps(joined) {
      if dig.private is some(offer) and offer.choice == :agreed and offer.feet != private {
        <p class="alert warning">
          "The homeowner's agreement to {dollars(offer.price)} would lapse."
        </p>
      }
    }
  </div>
}
