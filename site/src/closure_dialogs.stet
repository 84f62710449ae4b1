// The secretary's dialogs for closing days and reopening them.
import calls
import time { Date }
import ../../share/wording
import ../../src/closures { Closure }
import ./layout { Field }
import ./parts { TitledDialog }

pub view CloseDialog(date: Date, on.close) {
  var first: Date? = date
  var last: Date? = none

  <TitledDialog
    title="Enter a closure"
    subtitle="The following days are renumbered."
    on.close={on.close()}
  >
    <form
      on.submit={
        await Server.closures.close(form)
        on.close()
      }
    >
      <Field label="Reason" name="reason" value="Snow day" required/>
      <div class="pair">
        <Field label="Date" name="first" type="date" value={edit @first} required/>
        <Field label="Through (optional)" name="last" type="date" value={edit @last}/>
      </div>
      <footer><button class="primary">"Close school"</button></footer>
    </form>
  </TitledDialog>
}

pub view ReopenDialog(closure: Closure, on.close) {
  live decision = calls.deciding_on(closure)

  <TitledDialog
    title="Reopen {wording.date_range(closure.first, closure.last)}"
    subtitle="It's closed for: {closure.reason}"
    on.close={on.close()}
  >
    <form
      on.submit={
        await Server.closures.reopen(@decision.seen)
        on.close()
      }
    >
      <footer><button class="primary">"Reopen school"</button></footer>
    </form>
  </TitledDialog>
}
