// Where an engineer posts a warning, or withdraws one.
import router
import text_search
import time { Date }
import widgets/combobox
import widgets/dialog
import ../../share/days { Span }
import ../../src/board { ListedTable }
import ../../src/catalog { Note }
import ../../src/history { Headline }
import ../../src/impact
import ../../src/tables
import ../../src/warnings
import ./layout { Field, Shell }
import ./spread { Spread }

// Asks which table a warning is about, and then opens the form for it.
pub view PostWarningButton(choices: List<ListedTable>) {
  var is_choosing = false
  var typed = ""
  live matches = choices.filter(table => text_search.contains(table.name, @typed))

  <button class="primary" on.click={@is_choosing = true}>"Post a warning"</button>
  if @is_choosing {
    <dialog.Dialog aria-label="Choose a table" on.close={@is_choosing = false}>
      <h2>"Which table has bad data?"</h2>
      <combobox.Combobox
        aria-label="Table's name"
        placeholder="Search"
        mode={:always_open}
        text={@typed}
        options={@matches[..min(100, @matches.size)]}
        on.input={@typed = value}
        on.pick={router.push("/tables/{value.id}/warn")}
      >
        view row(table) { {table.name} }
      </combobox.Combobox>
    </dialog.Dialog>
  }
}

view NewWarningScreen(id: Text) at "/tables/{id}/warn" in Shell {
  live table = await Server.tables.details(id)
  var first_day: Date? = none
  var last_day: Date? = none
  live warned = if @first_day is some(first) {
    Span.between(first, @last_day else first)
  } else {
    none
  }

  action post(first: Date, last: Date?, title: Headline, details: Note) {
    skip if running

    number = await Server.warnings.post(id, first, last else first, title, details)
    router.push("/warnings/{number}")
  }

  <title>"Warn about {@table.name}"</title>
  <h1>"Warn about {@table.name}"</h1>
  <div class="columns">
    <form class="card" on.submit={post(form)}>
      <Field label="What's wrong" name="title" required autocomplete="off"/>
      <div class="field-pair">
        <Field label="First bad day" name="first" type="date" value={edit @first_day} required/>
        <Field label="Last, if there are several" name="last" type="date" value={edit @last_day}/>
      </div>
      <label>"Details for analysts" <textarea name="details"></textarea></label>
      <footer>
        <button type="button" on.click={router.push("/tables/{id}")}>"Cancel"</button>
        <button class="primary">"Post warning"</button>
      </footer>
    </form>
    <section>
      <h2>"What it will reach"</h2>
      if @warned is some(span) {
        <Preview table_id={id} warned={span}/>
      } else {
        <p class="empty">"Choose the days, to see how far they spread."</p>
      }
    </section>
  </div>
}

view Preview(table_id: Text, warned: Span) {
  live steps = Server.impact.preview(table_id, warned)

  <Spread steps={@steps else []}/>
}

pub view WithdrawButton(number: Int) {
  var is_asking = false

  <button on.click={@is_asking = true}>"Withdraw"</button>
  if @is_asking {
    <dialog.Dialog aria-label="Withdraw this warning" on.close={@is_asking = false}>
      <form on.submit={await Server.warnings.withdraw(number, form)}>
        <hgroup>
          <h2>"Was it a false alarm?"</h2>
          <p>
            "Withdrawing says that the data was never bad. If it was, record a rebuild instead."
          </p>
        </hgroup>
        <Field label="Reason" name="reason" required autocomplete="off"/>
        <footer>
          <button type="button" on.click={@is_asking = false}>"Cancel"</button>
          <button class="danger">"Withdraw warning"</button>
        </footer>
      </form>
    </dialog.Dialog>
  }
}
