// What one backfill cleared and held back in each table.
import locale
import ../../src/activity { Happening }
import ./dates
import ./history_screen { TableName, outcome_text }
import ./layout { Shell }
import ./take_back_form { TakeBackButton, TakeBackDialog, TakenBackBadge }

view BackfillScreen(number: Int) at "/backfills/{number}" in Shell {
  live parts = await Server.activity.backfill(number)
  var taking_back: Happening? = none
  live heading = "A backfill of {@parts.size.with_noun("table", "tables")}"
  live held = @parts.count(part => part.event is :rebuilt(it) and not it.held.is_empty())

  first = @parts.first() else return

  <title>{@heading}</title>
  <header>
    <hgroup>
      <h1>{@heading}</h1>
      <p>"Recorded by {first.author} on {locale.date_time(first.at)}."</p>
    </hgroup>
  </header>
  if first.event is :rebuilt(rebuild) and not rebuild.note.is_blank() {
    <p class="typed">{rebuild.note}</p>
  }
  if @held == 0 {
    <p class="alert success verdict">"No days were held back."</p>
  } else {
    <p class="alert warning verdict">
      "Days were held back in {@held.with_noun("table", "tables")}."
    </p>
  }
  <ul class="list parts">
    for part in @parts { <Part part={part} on.take_back={@taking_back = part}/> }
  </ul>
  if @taking_back is some(part) {
    <TakeBackDialog rebuild={part} on.close={@taking_back = none}/>
  }
}

view Part(part: Happening, on.take_back) {
  :rebuilt(rebuild) = part.event else return

  <li>
    <div>
      <p><TableName happening={part}/></p>
      <small>
        "Rebuilt {dates.in_sentence(rebuild.days)}. "
        <span class.warning={not rebuild.held.is_empty()}>{outcome_text(rebuild)}</span>
      </small>
      <TakenBackBadge rebuild={part}/>
      <TakeBackButton rebuild={part} on.click={on.take_back()}/>
    </div>
  </li>
}
