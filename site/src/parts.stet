// Small views that several screens use.
import icons { Icon }
import ../../share/days { Span }
import ../../src/board { ListedTable }
import ../../src/catalog { Kind }
import ../../src/following
import ./dates
import ./links

pub view KindIcon(kind: Kind) {
  if kind is :report { <Icon name={icons.chart_column}/> } else { <Icon name={icons.database}/> }
}

pub view StatusBadge(bad: [Span]) {
  if bad.is_empty() {
    <span class="badge success">"Clean"</span>
  } else {
    <span class="badge danger">{days.count(bad).with_noun("bad day", "bad days")}</span>
  }
}

pub view FollowButton(id: Text, name: Str, is_followed: Bool) {
  live is_on = Server.following.set_followed.pending_for(id)?.is_followed else is_followed

  <button
    class="ghost follow"
    aria-label="Follow {name}"
    aria-pressed={@is_on}
    on.click={Server.following.set_followed(id, not @is_on)}
  >
    <Icon name={icons.star}/>
    if @is_on { "Following" } else { "Follow" }
  </button>
}

// Lists the warnings behind a table's bad days.
pub view Causes(table: ListedTable, tables: [ListedTable]) {
  <ul class="list causes">
    for cause in table.causes {
      <li>
        <div>
          <a href="/warnings/{cause.warning}">{cause.title}</a>
          <small>"Started in {links.name_of(tables, cause.origin_id)}"</small>
        </div>
        <span class="cause-days">{dates.describe(cause.days)}</span>
      </li>
    }
  </ul>
}

pub view MissingTable() {
  <h1>"That table isn't on the board."</h1>
  <p>"It may have been removed. " <a href="/tables">"See all tables"</a></p>
}

pub view EngineersOnly() { <p class="empty">"Only an engineer can do this."</p> }
