// Where an engineer posts a warning, or withdraws one.
import drafts
import editing { Draft }
import router
import text_search
import time { Date }
import widgets/combobox
import widgets/dialog
import ../../share/days { Span }
import ../../src/board { ListedTable }
import ../../src/catalog { Note }
import ../../src/history { Headline }
import ../../src/impact
import ../../src/tables
import ../../src/warnings
import ./date_fields { OptionalDate }
import ./layout { Field, Shell }
import ./spread { Spread }

// Asks which table a warning is about, and then opens the form for it.
pub view PostWarningButton(choices: List<ListedTable>) {
  var is_choosing = false
  var typed = ""
  live matches = choices.filter(table => text_search.contains(table.name, @typed))

  <button class="primary" on.click={@is_choosing = true}>"Post a warning"</button>
  if @is_choosing {
    <dialog.Dialog aria-label="Choose a table" on.close={@is_choosing = false}>
      <h2>"Which table has bad data?"</h2>
      <combobox.Combobox
        aria-label="Table's name"
        placeholder="Search"
        mode={:always_open}
        text={@typed}
        options={@matches[..min(100, @matches.size)]}
        on.input={@typed = value}
        on.pick={router.push("/tables/{value.id}/warn")}
      >
        view row(table) { {table.name} }
      </combobox.Combobox>
    </dialog.Dialog>
  }
}

// The device keeps all of this. The page's own keeping would drop a last day that's half typed.
// A backfill's form lists its marks, since it has two such dates. Here a Bool does, and drafts that
// are already on devices have it.
data Posting {
  title: Headline,
  first: Date,
  last: Date?,
  details: Note = "",
  is_last_mistyped: Bool = false,
}

view NewWarningScreen(id: Text) at "/tables/{id}/warn" in Shell {
  live table = await Server.tables.details(id)
  var draft = Draft<Posting>.blank()
  live warned = if @draft.first.value() is some(first) {
    Span.between(first, @draft.last.value() else first)
  } else {
    none
  }

  fn post(posting: Posting) -> Int {
    Posting { title, first, last, details, is_last_mistyped } = posting
    if is_last_mistyped { fail date_fields.asking_again(:last) }
    await Server.warnings.post(id, first, last else first, title, details)
  }

  <title>"Warn about {@table.name}"</title>
  <h1>"Warn about {@table.name}"</h1>
  <div class="columns">
    <form
      class="card"
      edits={edit @draft}
      key={id}
      on.submit={
        number = await post(form)
        form.reset()
        router.push("/warnings/{number}")
      }
    >
      <Field label="What's wrong" value={edit @draft.title} required autocomplete="off"/>
      <div class="field-pair">
        <Field label="First bad day" name="first" type="date" value={edit @draft.first} required/>
        <OptionalDate
          label="Last, if there are several"
          name="last"
          end={:last}
          value={edit @draft.last}
          on.mistyped={@draft.is_last_mistyped.set(value)}
        />
      </div>
      <label>"Details for analysts" <textarea value={edit @draft.details}></textarea></label>
      <drafts.Autosave name="warning"/>
      <footer>
        <button
          type="button"
          on.click={
            form.reset()
            router.push("/tables/{id}")
          }
        >
          "Cancel"
        </button>
        <button class="primary">"Post warning"</button>
      </footer>
    </form>
    <section>
      <h2>"What it will reach"</h2>
      if @warned is some(span) {
        <Preview table_id={id} warned={span}/>
      } else {
        <p class="empty">"Choose the days, to see how far they spread."</p>
      }
    </section>
  </div>
}

view Preview(table_id: Text, warned: Span) {
  live steps = Server.impact.preview(table_id, warned)

  <Spread steps={@steps else []}/>
}

pub view WithdrawButton(number: Int) {
  var is_asking = false

  <button on.click={@is_asking = true}>"Withdraw"</button>
  if @is_asking {
    <dialog.Dialog aria-label="Withdraw this warning" on.close={@is_asking = false}>
      <form on.submit={await Server.warnings.withdraw(number, form)}>
        <hgroup>
          <h2>"Was it a false alarm?"</h2>
          <p>
            "Withdrawing says that the data was never bad. If it was, record a rebuild instead."
          </p>
        </hgroup>
        <Field label="Reason" name="reason" required autocomplete="off"/>
        <footer>
          <button type="button" on.click={@is_asking = false}>"Cancel"</button>
          <button class="danger">"Withdraw warning"</button>
        </footer>
      </form>
    </dialog.Dialog>
  }
}
