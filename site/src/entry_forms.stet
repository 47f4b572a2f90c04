// The forms in which the crew record a payment, and an admin waives an amount or reverses an entry.
import calls { Seen }
import widgets/dialog
import widgets/toasts
import ../../src/bills { Revision }
import ../../src/entries
import ./layout { Field }

const is_public = "The homeowner can read it."

pub view EntryForms(number: Int, seen: Seen<Revision>, may_waive: Bool) {
  <div class="columns no-print">
    <form
      class="card short-form"
      on.submit={
        await Server.entries.pay(number, seen, form)
        form.reset()
        toasts.show("The payment is recorded.", kind: :success)
      }
    >
      <h2>"Record a payment"</h2>
      <Field label="Amount paid ($)" name="amount" inputmode="decimal" required autocomplete="off"/>
      <Field
        label="Reference"
        hint="Such as a check's number. {is_public}"
        name="reason"
        required
        autocomplete="off"
      />
      <footer><button class="primary">"Record payment"</button></footer>
    </form>
    if may_waive {
      <form
        class="card"
        on.submit={
          await Server.entries.waive(number, seen, form)
          form.reset()
          toasts.show("The amount is waived.", kind: :success)
        }
      >
        <h2>"Waive an amount"</h2>
        <Field
          label="Amount to waive ($)"
          name="amount"
          inputmode="decimal"
          required
          autocomplete="off"
        />
        <Field
          label="Reason for waiving"
          hint={is_public}
          name="reason"
          required
          autocomplete="off"
        />
        <footer><button>"Waive"</button></footer>
      </form>
    }
  </div>
}

pub view ReverseButton(number: Int, position: Int, title: Text, seen: Seen<Revision>) {
  var is_asking = false

  <button
    class="small no-print"
    aria-label="Reverse entry {position + 1}"
    on.click={@is_asking = true}
  >
    "Reverse"
  </button>
  if @is_asking {
    <dialog.Dialog aria-label="Reverse an entry" on.close={@is_asking = false}>
      <form
        on.submit={
          await Server.entries.undo(number, seen, position, form)
          @is_asking = false
        }
      >
        <h2>"Reverse this entry?"</h2>
        <p>"{title}. It will be owed again, by the same due date. This can't be undone."</p>
        <Field
          label="Reason for reversing"
          hint={is_public}
          name="reason"
          required
          autocomplete="off"
        />
        <footer>
          <button type="button" on.click={@is_asking = false}>"Cancel"</button>
          <button class="danger">"Yes, reverse it"</button>
        </footer>
      </form>
    </dialog.Dialog>
  }
}
