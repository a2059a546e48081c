// Proves that what other people follow makes no difference to a reply or a refusal. Each function
// calls one export on two States that may differ in that. Nothing calls this code, so add a
// function here for each new export that takes the State.
import calls { Edit, Seen }
import time { Date }
import server/backend { Staff, Tx, User }
import ../share/days { Span }
import ./account
import ./activity
import ./backfills { Choices }
import ./board
import ./catalog { Note, Table }
import ./following
import ./history { Headline }
import ./impact
import ./rebuilds
import ./state { State }
import ./tables
import ./take_backs
import ./warnings

// Says whether two States differ in nothing but what other people follow.
spec fn look_alike(a: State, b: State, viewer_id: Text) -> Bool {
  identical(a, State { ..b, following: a.following })
    and identical(a.following.row(viewer_id), b.following.row(viewer_id))
}

type Outcome<T, E> = replied(T) | refused(E)

fn outcome<T, E>(call: fn() -> T fails E) -> Outcome<T, E> {
  :replied(call() catch refusal { return :refused(refusal) })
}

// ## Queries

pub data Reading { a: State, b: State, user: User }

fn Reading.hides<T, E>(self, ask: fn(State) -> T fails E) -> ProofOnly<Bool> fails nothing {
  (from_a, from_b) = (outcome(() => ask(@a)), outcome(() => ask(@b)))
  proof_only(if look_alike(@a, @b, @user.id) { identical(from_a, from_b) })
}

pub fn Reading.my_name(self) -> ProofOnly<Bool> {
  claim result

  @hides(db => account.my_name(@user, db))
}

pub fn Reading.activity(self, table_id: Text?, cursor: Text) -> ProofOnly<Bool> {
  claim result

  @hides(db => activity.page(@user, db, table_id, cursor))
}

pub fn Reading.backfill(self, number: Int) -> ProofOnly<Bool> {
  claim result

  @hides(db => activity.backfill(@user, db, number))
}

pub fn Reading.board(self) -> ProofOnly<Bool> {
  claim result

  @hides(db => board.current(@user, db))
}

pub fn Reading.warnings(self) -> ProofOnly<Bool> {
  claim result

  @hides(db => impact.list(@user, db))
}

pub fn Reading.warning(self, number: Int) -> ProofOnly<Bool> {
  claim result

  @hides(db => impact.one(@user, db, number))
}

pub fn Reading.preview(self, table_id: Text, warned: Span) -> ProofOnly<Bool> {
  claim result

  @hides(db => impact.preview(@user, db, table_id, warned))
}

pub fn Reading.table(self, staff: Staff, id: Text) -> ProofOnly<Bool> {
  claim result

  @hides(db => tables.details(staff, db, id))
}

// ## Mutations

pub data Writing { a: State, b: State, tx_a: Tx, tx_b: Tx, viewer_id: Text }

// The caller gets the same answer, and nothing is saved that would tell the viewer later.
fn Writing.hides<T, E>(edit self, change: fn(edit State, edit Tx) -> T fails E) -> ProofOnly<Bool>
    fails nothing {
  spec were_alike = look_alike(@a, @b, @viewer_id) and identical(@tx_a, @tx_b)
  from_a = outcome(() => change(edit @a, edit @tx_a))
  from_b = outcome(() => change(edit @b, edit @tx_b))
  proof_only(if were_alike { identical(from_a, from_b) and look_alike(@a, @b, @viewer_id) })
}

pub fn Writing.add_table(edit self, staff: Staff, table: Table) -> ProofOnly<Bool> {
  claim result

  @hides((db, tx) => tables.add(staff, edit db, edit tx, table))
}

pub fn Writing.update_table(
  edit self,
  staff: Staff,
  id: Text,
  change: Edit<Table>,
  is_correction: Bool,
) -> ProofOnly<Bool> {
  claim result

  @hides((db, tx) => tables.update(staff, edit db, edit tx, id, change, is_correction))
}

pub fn Writing.remove_table(
  edit self,
  staff: Staff,
  id: Text,
  seen: Seen<Table>,
) -> ProofOnly<Bool> {
  claim result

  @hides((db, tx) => tables.remove(staff, edit db, edit tx, id, seen))
}

pub fn Writing.post(
  edit self,
  staff: Staff,
  id: Text,
  first: Date,
  last: Date,
  title: Headline,
  details: Note,
) -> ProofOnly<Bool> {
  claim result

  @hides((db, tx) => warnings.post(staff, edit db, edit tx, id, first, last, title, details))
}

pub fn Writing.withdraw(edit self, staff: Staff, number: Int, reason: Headline) -> ProofOnly<Bool> {
  claim result

  @hides((db, tx) => warnings.withdraw(staff, edit db, edit tx, number, reason))
}

pub fn Writing.rebuild(
  edit self,
  staff: Staff,
  id: Text,
  seen: Seen<List<Int>>,
  first: Date,
  last: Date,
  note: Note,
) -> ProofOnly<Bool> {
  claim result

  @hides((db, tx) => rebuilds.record(staff, edit db, edit tx, id, seen, first, last, note))
}

pub fn Writing.backfill(edit self, staff: Staff, choices: Choices, note: Note) -> ProofOnly<Bool> {
  claim result

  @hides((db, tx) => backfills.record(staff, edit db, edit tx, choices, note))
}

pub fn Writing.take_back(
  edit self,
  staff: Staff,
  number: Int,
  reason: Headline,
) -> ProofOnly<Bool> {
  claim result

  @hides((db, tx) => take_backs.record(staff, edit db, edit tx, number, reason))
}

pub fn Writing.follow(edit self, user: User, id: Text, is_followed: Bool) -> ProofOnly<Bool> {
  claim result

  if user.id != @tx_a.user_id { return proof_only(true) }  // The server supplies both.
  @hides((db, tx) => following.set_followed(user, edit db, edit tx, id, is_followed))
}
