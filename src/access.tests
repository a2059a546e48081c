import server/access_test { Customer }
import server/scenarios { TestClient, anonymous }
import server/two_worlds
import ../share/days { feb_2027 }
import ./account { joined, signed_in }
import ./backfills { Choice }
import ./board
import ./following
import ./helpers/boards { add_chain }
import ./helpers/requests { add_table, relink, remove_table, warn }
import ./helpers/rows { table_of }
import ./main { play }
import ./people { invited }
import ./tables

// This fails if a user can see or change what's another's, or use what's only for staff. It finds
// each export by itself. If the app is meant to share
// something, list that here.
test "each route keeps users apart" with scenarios {
  set_time_limit(5m)
  access_test.run(play, set_up_users, [
    :shared("/_calls/account/join"),
    :shared("/_calls/reset/*"),
    :shared("/_calls/activity/*"),
    :shared("/_calls/board/current"),
    :shared("/_calls/impact/*"),
    :shared_input("POST /_calls/following/set_followed", "table_id"),
  ])
}

// The tests below can't make up a backfill's arguments.
fn try_backfill(outsider: TestClient, table_id: Text) {
  choices = Map.of([table_id], id => (copy id, Choice { days: [feb_2027(1, 1)], seen: [] }))
  _ = outsider.post_call(Server.backfills.record(choices))
}

// The test above lets a `:shared` route send anything. This one plays a scene twice, changing only
// a secret, and fails if any route then sends an outsider something different.
test "only engineers can tell what a member's email address is" with scenarios {
  set_time_limit(5m)
  two_worlds.run(play, worlds => {
    (admin, (bo, _)) = (signed_in("admin"), invited("bo"))
    _ = worlds.secretly_either(
      owner: admin,
      outsiders: [copy bo, anonymous()],
      () => admin.post_call(Server.people.invite("Ann", "ann@example.com", :analyst)),
      () => admin.post_call(Server.people.invite("Ann", "amy@example.com", :analyst)),
    )
    for outsider in [bo, anonymous()] { try_backfill(outsider, "gone") }
  })
}

test "not even an admin can tell what someone follows" with scenarios {
  set_time_limit(5m)
  two_worlds.run(play, worlds => {
    (admin, ann, bo) = (signed_in("admin"), joined("ann"), joined("bo"))
    costs = add_chain(admin).costs
    _ = worlds.secretly(
      owner: ann,
      outsiders: [copy admin, bo],
      () => ann.post_call(Server.following.set_followed(costs, true)),
    )
    _ = warn(admin, costs, feb_2027(9, 9))
    try_backfill(admin, costs)
  })
}

test "nor can they tell who has dismissed a removed table" with scenarios {
  set_time_limit(5m)
  two_worlds.run(play, worlds => {
    (admin, ann, bo) = (signed_in("admin"), joined("ann"), joined("bo"))
    costs = add_chain(admin).costs
    for reader in [copy admin, copy ann, copy bo] {
      reader.send(Server.following.set_followed(costs, true))
    }

    try_backfill(admin, costs)
    remove_table(admin, costs)
    _ = worlds.secretly(
      owner: ann,
      outsiders: [admin, bo],
      () => ann.post_call(Server.following.set_followed(costs, false)),
    )
  })
}

// The example only loads onto an empty board, which the test above doesn't have.
test "nor can they tell what someone followed on a board that has been emptied" with scenarios {
  set_time_limit(5m)
  two_worlds.run(play, worlds => {
    (admin, ann) = (signed_in("admin"), joined("ann"))
    costs = add_table(admin, "Costs")
    _ = worlds.secretly(
      owner: ann,
      outsiders: [copy admin],
      () => ann.post_call(Server.following.set_followed(costs, true)),
    )
    _ = ann.send(Server.board.current())
    try_backfill(admin, costs)
    remove_table(admin, costs)
  })
}

// List what a lower role may use after `except`, so that a route that's added later is refused too.
const only_for_admins = """
  /_calls/people/* except /_calls/people/list /_calls/people/invite /_calls/people/withdraw
  /_calls/people/set_disabled
  """

// This is called for each of two users, on one server. If the test can't make an export work, it
// prints a line to add here, and a release waits for that.
fn set_up_users(name: Str) -> Customer {
  (user, signed_out, admin) = (joined(name), joined("old-{name}"), signed_in("admin"))
  expect signed_out.post("/_calls/sign_out", "").status() == 204
  ((clerk, _), (leaver, leaver_id)) =
    (invited("clerk-{name}", :engineer), invited("left-{name}", :engineer))
  fill_board(clerk, name)
  Customer {
    people: [user],
    staff: [copy admin, copy clerk],  // They may see every user's data.
    staff_only: [
      "/_calls/backfills/*", "/_calls/example/*", "/_calls/people/*", "/_calls/rebuilds/*",
      "/_calls/tables/*", "/_calls/take_backs/*", "/_calls/warnings/*",
    ],
    refused: [
      (signed_out, "/_calls/account/my_name"),
      (clerk, only_for_admins),
      (clerk, "/_calls/example/*"),
    ],
    leavers: [(leaver, admin.new_call(Server.people.set_disabled(leaver_id, true)))],
  }
}

// Sends the calls whose arguments the test can't make up.
fn fill_board(engineer: TestClient, name: Str) {
  source = add_table(engineer, "source {name}")
  _ = warn(engineer, source, feb_2027(9, 9))
  report = table_of("report {name}", [(source, :rolling(7)), (source, :monthly)])
  relink(engineer, engineer.send(Server.tables.add(report)), [
    (source, :daily),
    (source, :rolling(7)),
  ])
}
