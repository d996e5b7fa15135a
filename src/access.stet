// Who is calling, and which rows they may reach. A statement takes each table from one of these
// functions, and the library adds the owner's condition, so a handler can't forget it.

import error
import keys
import sql { Row }
import server/auth
import server/db { Tx }
import server/http { MaybeStaff, SignedIn, Staff }
import server/row_ids
import server/tables
import server/verbs
import ./camp { Room }
import ./clock { Now }

// ## Callers

// In order of rank, since the library knows a role by its number.
pub type Role = employer | manager

pub type Manager = Staff<Text>

// The manager, who sees every employer's rows, or an employer, who sees only its own.
pub type Viewer = MaybeStaff<Text>

// An employer, and not the manager, who has no workers.
pub check AsEmployer { caller: SignedIn<Text> }

pub AsEmployer is verbs.Caller<Text> {
  checks = ["employer"]
  fn admit(take by: SignedIn<Text>, _given: (), edit _tx: verbs.NoDatabase) -> AsEmployer {
    if by.role != Int(Role.employer) { fail error.forbidden("Only an employer may do that.") }
    AsEmployer { caller: by }
  }
}

// Employers are numbered from 1, so this is nobody else's id.
const manager_id: Str = "0"

data TokenOwner is Row { id: Int }

// The manager's token is a setting. An employer's is stored, as its hash.
pub fn sign_in(request: http.SignInRequest, manager_token: keys.Key) -> auth.SignIn<Text> {
  proof = auth.verify_key("MANAGER_TOKEN", request.bearer(), manager_token) catch e {
    return auth.key_unavailable(e)
  }

  if proof is not none {
    return auth.by_proof_lookup(proof, _ => :found(copy manager_id, Int(Role.manager)))
  }

  auth.by_hash(request.bearer(), hash => {
    owner = Employers.whole().find_by_token<TokenOwner>("token_hash", hash) else return :unknown
    :found("{owner.id}", Int(Role.employer))
  })
}

// ## Employers

pub type Employers {}

Employers is tables.OfMember {
  name = "employer"
  member_column = "id"
}

pub Employers is row_ids.Table {
  Key = Int
  fn column() -> row_ids.Column { Employers.whole().ids_in("id") }
}

pub fn employers_for_manager(manager: Manager) -> sql.Writable<Employers, sql.Everyone> {
  Employers.whole().for_staff(manager)
}

pub fn visible_employers(viewer: Viewer) -> sql.Rows<Employers> {
  if viewer.staff is some(manager) { return Employers.whole().for_staff(manager).read_only() }
  Employers.readable(viewer.caller.owner())
}

// The database adds these itself, whenever an employer's rate changes.
pub type FormerRates {}

FormerRates is tables.OfMember {
  name = "former_rate"
  member_column = "employer_id"
}

pub fn visible_former_rates(viewer: Viewer) -> sql.Rows<FormerRates> {
  if viewer.staff is some(manager) { return FormerRates.whole().for_staff(manager).read_only() }
  FormerRates.readable(viewer.caller.owner())
}

// ## Rooms

pub type Rooms {}

Rooms is tables.Unowned {
  name = "room"
  Public = Room
}

pub Rooms is row_ids.Table {
  Key = Int
  fn column() -> row_ids.Column { Rooms.whole().ids_in("id") }
}

pub fn rooms() -> sql.Rows<Room> { Rooms.readable() }

pub fn rooms_for_manager(manager: Manager) -> sql.Writable<Rooms, sql.Everyone> {
  Rooms.whole().for_staff(manager)
}

// ## Workers

pub type Workers {}

Workers is tables.OfMember {
  name = "worker"
  member_column = "employer_id"
}

pub Workers is row_ids.Table {
  Key = Int
  fn column() -> row_ids.Column { Workers.whole().ids_in("id") }
}

// Waits for this employer's other changes that call this, so that a count of its rows stays true.
pub fn lock_employer(edit tx: Tx, employer: AsEmployer) { tx.lock(employer.caller.owner()) }

pub fn own_workers(employer: AsEmployer) -> sql.Writable<Workers> {
  Workers.writable(employer.caller.owner())
}

pub fn workers_for_manager(manager: Manager) -> sql.Writable<Workers, sql.Everyone> {
  Workers.whole().for_staff(manager)
}

pub fn visible_workers(viewer: Viewer) -> sql.Rows<Workers> {
  if viewer.staff is some(manager) { return Workers.whole().for_staff(manager).read_only() }
  Workers.readable(viewer.caller.owner())
}

pub data RegularRoom is Row { room_id: Int? }

// Every worker's regular room, without whose it is.
pub fn regular_rooms_for_planner(_: Turn) -> sql.Rows<RegularRoom> {
  "select regular_room_id as room_id from {Workers.whole().shared()}"
}

// ## Bookings
// A booking is one night of one worker's schedule.

pub type Bookings {}

Bookings is tables.OfMember {
  name = "booking"
  member_column = "employer_id"
}

pub fn own_bookings(employer: AsEmployer) -> sql.Rows<Bookings> {
  Bookings.readable(employer.caller.owner())
}

pub fn bookings_for_manager(manager: Manager) -> sql.Rows<Bookings> {
  Bookings.whole().for_staff(manager).read_only()
}

pub fn visible_bookings(viewer: Viewer) -> sql.Rows<Bookings> {
  if viewer.staff is some(manager) { return bookings_for_manager(manager) }
  Bookings.readable(viewer.caller.owner())
}

// Whoever has this is the only one changing bookings, across all copies of the server, until their
// transaction ends.
pub check Turn { pub now: Now }

// Any number would do, as long as nothing else in the database locks it.
const turn_lock = 0x63726577

// Waits for the turn. Call it before reading anything that the change depends on.
pub fn take_turn(edit tx: Tx) -> Turn {
  tx.execute("select pg_advisory_xact_lock({turn_lock})")
  Turn { now: clock.now(edit tx) }
}

// Every employer's, since one's change can free a room for another's worker. package.stet lets only
// the planner call this.
pub fn bookings_for_planner(_: Turn) -> sql.Writable<Bookings, sql.Everyone> {
  Bookings.whole().shared()
}

// ## Upgrades

pub type PendingRepairs {}

PendingRepairs is tables.Shared { name = "pending_repair" }

pub fn pending_repairs() -> sql.Writable<PendingRepairs, sql.Everyone> { PendingRepairs.rows() }
