// Where an engineer takes back a rebuild, and how one is marked afterwards.
import widgets/dialog
import ../../src/activity { Happening }
import ../../src/take_backs
import ./dates
import ./layout { Field }

pub view TakeBackButton(rebuild: Happening, on.click) {
  if rebuild.may_take_back and rebuild.event is :rebuilt(it) {
    <button
      class="small take-back"
      aria-label="Take back the rebuild of {dates.in_sentence(it.days)} in {rebuild.table_name}"
      on.click={on.click()}
    >
      "Take back"
    </button>
  }
}

pub view TakenBackBadge(rebuild: Happening) {
  if rebuild.taken_back_by is some(author) {
    <span class="badge warning taken-back">"Taken back by {author}"</span>
  }
}

// Draw this outside the rebuild's row. A colleague's change may take away its button or move it to
// another page, and the press still has to say what happened.
pub view TakeBackDialog(rebuild: Happening, on.close) {
  :rebuilt(it) = rebuild.event else return

  <dialog.Dialog aria-label="Take back this rebuild" on.close={on.close()}>
    <form
      key={rebuild.number}
      on.submit={
        await Server.take_backs.record(rebuild.number, form)
        await on.close()
      }
    >
      <hgroup>
        <h2>"Take back this rebuild of {rebuild.table_name}?"</h2>
        <p>
          "It cleared {dates.in_sentence(it.cleared)}. Those days get back their warnings, apart from withdrawn ones, and so do the days that are built from them."
        </p>
      </hgroup>
      <Field label="Reason" name="reason" required autocomplete="off"/>
      <footer>
        <button type="button" on.click={on.close()}>"Cancel"</button>
        <button class="danger">"Take back rebuild"</button>
      </footer>
    </form>
  </dialog.Dialog>
}
