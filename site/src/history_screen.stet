// Who did what, and when.
import widgets/relative_time { RelativeTime }
import ../../src/activity { Backfill, Happening }
import ../../src/history { Event, Rebuild, Source }
import ./dates
import ./layout { Shell }
import ./links
import ./take_back_form { TakeBackButton, TakeBackDialog, TakenBackBadge }

view HistoryScreen() at "/history" in Shell {
  <title>"History"</title>
  <h1>"History"</h1>
  <History table_id={none}/>
}

pub view History(table_id: Text?) {
  var cursor = ""
  var taking_back: Happening? = none
  live found = Server.activity.page(table_id, @cursor)

  if @found is some(page) {
    if page.happenings.is_empty() { <p class="empty">"Nothing has happened yet."</p> }
    <ul class="list history">
      for happening in page.happenings {
        if table_id is none and happening.backfill is some(backfill) {
          <BackfillRow first={happening} backfill={backfill}/>
        } else {
          <HistoryRow happening={happening} on.take_back={@taking_back = happening}/>
        }
      }
    </ul>
    <div class="row">
      if not @cursor.is_empty() { <button on.click={@cursor = ""}>"Newest"</button> }
      if page.next is some(next) { <button on.click={@cursor = next}>"Older"</button> }
    </div>
  }
  if @taking_back is some(rebuild) {
    <TakeBackDialog rebuild={rebuild} on.close={@taking_back = none}/>
  }
}

view HistoryRow(happening: Happening, on.take_back) {
  <li>
    <div>
      <p>
        "{happening.author} {deed(happening.event)} "
        <TableName happening={happening}/>
        if happening.backfill is some(backfill) {
          ", as part of " <BackfillLink backfill={backfill}/>
        }
      </p>
      <small>
        match happening.event {
          :listed(sources) => "{sources_text(sources)}"
          :relinked(relink) => "{sources_text(relink.sources)}"
          :warned(warning) => <a href="/warnings/{happening.number}">{warning.title}</a>
          :withdrawn(it) => <a href="/warnings/{it.warning}">{it.reason}</a>
          :rebuilt(rebuild) => "{outcome_text(rebuild)}{rebuild.note}"
          :taken_back(it) => "{it.reason}"
          :removed(_) => ""
        }
      </small>
      <TakenBackBadge rebuild={happening}/>
      <TakeBackButton rebuild={happening} on.click={on.take_back()}/>
    </div>
    <RelativeTime class="muted" at={happening.at} is_past={true}/>
  </li>
}

view BackfillRow(first: Happening, backfill: Backfill) {
  <li>
    <div>
      <p>"{first.author} recorded " <BackfillLink backfill={backfill}/></p>
      if first.event is :rebuilt(rebuild) { <small>{rebuild.note}</small> }
      if backfill.taken_back_count > 0 {
        <span class="badge warning taken-back">
          "Taken back in {backfill.taken_back_count.with_noun("table", "tables")}"
        </span>
      }
    </div>
    <RelativeTime class="muted" at={first.at} is_past={true}/>
  </li>
}

view BackfillLink(backfill: Backfill) {
  <a href="/backfills/{backfill.number}">
    "a backfill of {backfill.table_count.with_noun("table", "tables")}"
  </a>
}

pub view TableName(happening: Happening) {
  if happening.is_listed {
    <a href="/tables/{happening.table_id}">{happening.table_name}</a>
  } else {
    {happening.table_name}
  }
}

fn deed(event: Event) -> Text {
  match event {
    :listed(_) => "listed"
    :relinked(relink) if relink.is_correction => "corrected a mistake in the inputs of"
    :relinked(_) => "changed the inputs of"
    :removed(_) => "removed"
    :warned(warning) => "warned about {dates.in_sentence([warning.days])} in"
    :withdrawn(_) => "withdrew a warning about"
    :rebuilt(rebuild) => "rebuilt {dates.in_sentence(rebuild.days)} in"
    :taken_back(it) => "took back a rebuild that had cleared {dates.in_sentence(it.days)} in"
  }
}

fn sources_text(sources: [Source]) -> Text {
  if sources.is_empty() { return "It has no inputs." }
  "Built from {sources.map(it => "{it.name} ({links.draw_text(it.draw)})").join(", ")}."
}

pub fn outcome_text(rebuild: Rebuild) -> Text {
  cleared: Text = if rebuild.cleared.is_empty() {
    "nothing"
  } else {
    dates.in_sentence(rebuild.cleared)
  }

  var text = "Cleared {cleared}. "
  if not rebuild.held.is_empty() {
    text.add("A bad input held back {dates.in_sentence(rebuild.held)}. ")
  }

  text
}
