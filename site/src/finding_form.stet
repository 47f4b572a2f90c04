// The form in which the crew record one defect after another.
import widgets/toasts
import ../../share/defects { Finding, Kind, Severity }
import ../../share/feet { Foot }
import ../../share/forecast { Forecast }
import ../../share/room
import ../../src/findings
import ../../src/report { Report }
import ./lapse_warnings { LapseWarnings }
import ./layout { Field }

pub view FindingForm(report: Report) {
  var typed: Foot? = none

  fn record(finding: Finding) {
    await Server.findings.record(report.id, finding)
    toasts.show("Recorded: {finding.label()}", kind: :success)
  }

  <h2>"Record a defect"</h2>

  // allow(unchecked-edit): it only adds a defect, and reads the report for the preview.
  <form
    class="card"
    on.submit={
      await record(form)
      form.reset()
      @typed = none
      Window.focus("distance")
    }
  >
    <Field
      label="Feet from the house"
      id="distance"
      name="at"
      inputmode="numeric"
      required
      autocomplete="off"
      value={edit @typed}
    />
    if @typed is some(foot) and room.is_on_pipe(foot, report.details.length) {
      <Preview forecast={report.forecast} foot={foot}/>
    }
    <div class="pair">
      <label>
        "Kind"
        <select name="kind">
          for kind in Kind.all { <option value={kind.name}>{kind.label}</option> }
        </select>
      </label>
      <label>
        "Severity"
        <select name="severity" value="moderate">
          for severity in Severity.all { <option value={severity.name}>{severity.label}</option> }
        </select>
      </label>
    </div>
    <Field label="Note" hint="Optional. The homeowner can read it." name="note" autocomplete="off"/>
    <button class="primary">"Record defect"</button>
  </form>
}

// What a distance would do, before the crew record it.
view Preview(forecast: Forecast, foot: Foot) {
  <div class="stack preview" role="status">
    <p class="muted">"It would be in a dig at {forecast.dig_if_recorded(foot).label()}."</p>
    if room.has_room_for_defect(forecast.spots.size) {
      <LapseWarnings lapsing={forecast.if_recorded(foot)}/>
    }
  </div>
}
