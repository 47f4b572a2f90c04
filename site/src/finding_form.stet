// The form in which the crew record one defect after another.
import widgets/toasts
import ../../share/defects { Finding, Kind, Severity }
import ../../src/findings
import ../../src/report { Report }
import ./layout { Field }

pub view FindingForm(report: Report) {
  fn record(finding: Finding) {
    await Server.findings.record(report.id, finding)
    toasts.show("Recorded: {finding.label()}", kind: :success)
  }

  <h2>"Record a defect"</h2>
  <form
    class="card"
    on.submit={
      await record(form)
      form.reset()
      Window.focus("distance")
    }
  >
    <Field
      label="Feet from the house"
      id="distance"
      name="at"
      inputmode="numeric"
      required
      autocomplete="off"
    />
    <div class="pair">
      <label>
        "Kind"
        <select name="kind">
          for kind in Kind.all { <option value={kind.name}>{kind.label}</option> }
        </select>
      </label>
      <label>
        "Severity"
        <select name="severity" value="moderate">
          for severity in Severity.all { <option value={severity.name}>{severity.label}</option> }
        </select>
      </label>
    </div>
    <Field label="Note" hint="Optional. The homeowner can read it." name="note" autocomplete="off"/>
    <button class="primary">"Record defect"</button>
  </form>
}
