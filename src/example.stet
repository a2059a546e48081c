// A freight company's board, for an admin who wants to look around before listing real tables.
import calls
import time
import server/backend { Staff, Tx }
import ../share/days { Span }
import ../share/draws { Draw }
import ./catalog { Input, Kind, Table }
import ./history { Warning, Withdrawal }
import ./roles
import ./standing { Standing }
import ./state { State }
import ./tables

table Sample | title: Str          | kind: Kind | description: Str {
  scales     | "scale_readings"    | :table     | "Pallet weights from the scales at each dock."
  orders     | "orders"            | :table     | "Every order from the booking system."
  invoices   | "carrier_invoices"  | :table     | "Invoice lines, as the carriers send them."
  pings      | "gps_pings"         | :table     | "Each truck's position, once a minute."
  shipments  | "shipments"         | :table     | "Each shipment's weight, lane and customer."
  deliveries | "deliveries"        | :table     | "When each order was promised, and when it came."
  loads      | "lane_loads"        | :table     | "Average tonnage on each lane over a week."
  costs      | "freight_costs"     | :table     | "What each shipment cost, by the kilogram."
  dispatch   | "Daily Dispatch"    | :report    | "What left each dock, for the morning meeting."
  trucks     | "Truck Utilization" | :report    | "How full the trucks are running on each lane."
  spend      | "Freight Spend"     | :report    | "The monthly figure that Finance closes on."
  on_time    | "On-Time Delivery"  | :report    | "The share of orders that came when promised."
  scorecard  | "Carrier Scorecard" | :report    | "Each carrier's cost and punctuality."
}

fn Sample.sources(self) -> List<(Sample, Draw)> {
  match self {
    :scales | :orders | :invoices | :pings => []
    :shipments => [(:scales, :daily), (:orders, :daily)]
    :deliveries => [(:orders, :daily), (:pings, :daily)]
    :loads => [(:shipments, :rolling(7))]
    :costs => [(:shipments, :daily), (:invoices, :daily)]
    :dispatch => [(:shipments, :daily)]
    :trucks => [(:loads, :rolling(3))]
    :spend => [(:costs, :monthly)]
    :on_time => [(:deliveries, :rolling(14))]
    :scorecard => [(:costs, :rolling(5)), (:deliveries, :rolling(14))]
  }
}

export mutation load(staff: Staff, edit db: State, edit tx: Tx) {
  roles.check_at_least(staff.role, :admin)
  if db.tables.size() > 0 {
    fail calls.invalid("The example can only go on an empty board.")
  }

  ids = add_tables(edit db, edit tx)
  add_incidents(edit db, tx, ids)
}

// Returns their ids, in the order of `Sample.all`.
fn add_tables(edit db: State, edit tx: Tx) -> List<Text> {
  claim if succeeds and (old db).can_be_built() { db.can_be_built() }
  claim if succeeds {
    db.continues(old db, tx.user_id) and db.is_truthful_since(old db)
  }

  var ids = List<Text>()
  for sample in Sample.all {
    invariant every number: Int {
      (old db).history.has(number) or db.history.row(number)?.event is not some(:rebuilt(_))
    }

    inputs = sample.sources()
      .map(((source, draw)) => Input { row: Int(source), source_id: ids[Int(source)], draw })
    table = Table { name: sample.title, kind: sample.kind, description: sample.description, inputs }
    ids.push(tables.insert(edit db, edit tx, table))
  }

  ids
}

// One warning is all cleared, one was a false alarm, one is partly fixed and one is untouched.
fn add_incidents(edit db: State, tx: Tx, ids: [Text]) {
  claim db.builds_on(old db, tx.user_id)

  outage = Warning { days: around_tuesday(tx, -20, -19), title: "The GPS feed was down" }
  _ = warn(edit db, tx, ids, :pings, outage)
  for sample in [Sample.pings, :deliveries, :on_time, :scorecard] {
    invariant db.builds_on(old db, tx.user_id)

    rebuild(edit db, tx, ids, sample, around_tuesday(tx, -20, -6), "")
  }

  dip = Warning { days: around_tuesday(tx, -2, -2), title: "Sunday's orders look too low" }
  withdrawal = Withdrawal {
    warning: warn(edit db, tx, ids, :orders, dip),
    reason: "It was a holiday weekend.",
  }

  _ = db.record(tx, ids[Int(Sample.orders)], Sample.orders.title, :withdrawn(withdrawal))

  doubled = Warning {
    days: around_tuesday(tx, -12, -11),
    title: "Northway's invoices were loaded twice",
    details: "We're waiting for them to send the file again.",
  }

  _ = warn(edit db, tx, ids, :invoices, doubled)

  pounds = Warning {
    days: around_tuesday(tx, 0, 0),
    title: "Tuesday's shipment weights were wrong",
    details: "After a firmware update, the scale at dock 4 reported pounds as kilograms.",
  }

  _ = warn(edit db, tx, ids, :scales, pounds)
  rebuild(edit db, tx, ids, :scales, pounds.days, "Converted dock 4's readings.")
}

// Counts days from the Tuesday of last week.
fn around_tuesday(tx: Tx, first: Int, last: Int) -> Span {
  tuesday = time.date(tx.now).monday().day_number() - 6
  Span { first: tuesday + first, last: tuesday + last }
}

fn warn(edit db: State, tx: Tx, ids: [Text], sample: Sample, warning: Warning) -> Int {
  claim db.builds_on(old db, tx.user_id)

  db.record(tx, ids[Int(sample)], sample.title, :warned(warning))
}

fn rebuild(edit db: State, tx: Tx, ids: [Text], sample: Sample, rebuilt: Span, note: Str) {
  claim db.builds_on(old db, tx.user_id)

  id = ids[Int(sample)]
  outcome = Standing.of(db.public()).rebuild_of(id, [rebuilt], note)
  _ = db.record(tx, id, sample.title, :rebuilt(outcome))
}
