// Where an engineer lists a table, or changes or removes one.
import editing { Draft }
import icons { Icon }
import page
import router
import widgets/dialog
import ../../src/board { ListedTable }
import ../../src/catalog { Input, Table }
import ../../src/tables
import ./decisions
import ./layout { Field, Shell }
import ./parts { EngineersOnly }

view NewTableScreen() at "/tables/new" in Shell {
  live board = await Server.board.current()
  var draft = Draft<Table>.blank()

  <title>"Add a table or report"</title>
  <h1>"Add a table or report"</h1>
  if @board.may_change {
    <form
      class="card table-form"
      edits={edit @draft}
      key={1}
      on.submit={
        id = await Server.tables.add(form)
        router.push("/tables/{id}")
      }
    >
      <TableFields table={edit @draft} sources={@board.tables}/>
      <footer>
        <button type="button" on.click={router.push("/tables")}>"Cancel"</button>
        <button class="primary">"Add to the board"</button>
      </footer>
    </form>
  } else {
    <EngineersOnly/>
  }
}

view EditTableScreen(id: Text) at "/tables/{id}/edit" in Shell {
  live saved = await Server.tables.details(id)
  live board = await Server.board.current()
  live decision = decisions.watching(@saved)
  var draft = Draft.of(@saved)

  fn remove() {
    detail = "Those who follow it will be told that it's no longer checked."
    if await dialog.confirm(
      "Remove {@saved.name}?",
      detail: detail,
      accept: "Remove",
      is_destructive: true,
    ) {
      seen = @decision.confirm()
      await Server.tables.remove(id, seen) catch error { fail @decision.take_note(error) }
      router.push("/tables")
    }
  }

  <title>"Edit {@saved.name}"</title>
  <header>
    <h1>"Edit {@saved.name}"</h1>
    <button class="ghost danger" on.click={await remove()}>"Remove from the board"</button>
  </header>
  <form
    class="card table-form"
    edits={edit @draft}
    key={id}
    on.submit={
      await Server.tables.update(id, form)
      router.push("/tables/{id}")
    }
  >
    <TableFields table={edit @draft} sources={@board.tables.filter(table => table.id != id)}/>
    <MistakeBox/>
    <footer>
      <button type="button" on.click={router.push("/tables/{id}")}>"Cancel"</button>
      <button class="primary">"Save"</button>
    </footer>
  </form>
}

view MistakeBox() {
  // A page puts a tick back after a reload or Back, unless its box has a new key.
  var opening = page.uuid()

  <label>
    <input type="checkbox" name="is_correction" key={@opening}/>
    "The old inputs were listed by mistake"
  </label>
  <small class="muted">
    "Bad days outlast a change of inputs, unless this is ticked. Tick it only if the table was never built that way."
  </small>
}

view TableFields(edit table: Draft<Table>, sources: [ListedTable]) {
  <div class="field-pair">
    <Field label="Name" value={edit @table.name} required autocomplete="off"/>
    <label>
      "Kind"
      <select value={edit @table.kind}>
        <option value="table">"Table"</option>
        <option value="report">"Report"</option>
      </select>
    </label>
  </div>
  <label>"What's in it" <textarea value={edit @table.description}></textarea></label>
  <hgroup>
    <h2>"Built from"</h2>
    <p>"A new link applies to the past too, so it picks up earlier warnings."</p>
  </hgroup>
  for i, input in @table.inputs {
    <InputRow
      input={edit @table.inputs[i]}
      number={i + 1}
      sources={sources}
      on.remove={_ = @table.inputs.remove(i)}
    />
  }
  <div>
    <button
      type="button"
      disabled={sources.is_empty()}
      on.click={@table.inputs.add().row.set(Random.below(1 << 50))}
    >
      <Icon name={icons.plus}/>"Add an input"
    </button>
  </div>
}

view InputRow(edit input: Draft<Input>, number: Int, sources: [ListedTable], on.remove) {
  <div class="input-row">
    <div>
      <select aria-label="Input {number}" value={edit @input.source_id} required>
        <option value="">"Choose a table"</option>
        for source in sources.sorted_by(table => table.name.lower_ascii()) {
          <option value={source.id}>{source.name}</option>
        }
      </select>
    </div>
    <div>
      <select aria-label="How input {number} is used" value={edit @input.draw}>
        <option value="daily">"as a daily copy"</option>
        <option value="rolling">"over a rolling window"</option>
        <option value="monthly">"as a monthly total"</option>
      </select>
    </div>
    if @input.draw.rolling.is_on() {
      <div>
        <label class="input">
          <input
            aria-label="Days in window {number}"
            inputmode="numeric"
            value={edit @input.draw.rolling}
            required
          />
          <span>"days"</span>
        </label>
      </div>
    }
    <button
      type="button"
      class="ghost icon"
      aria-label="Remove input {number}"
      on.click={on.remove()}
    >
      <Icon name={icons.x}/>
    </button>
  </div>
}
