// Who is calling, and which rows they may reach. A statement takes each table from one of these
// functions, and the library adds the owner's condition, so a handler can't forget it.

import json { Json }
import keys
import sql { Row }
import server/auth
import server/http { MaybeStaff, Staff }
import server/row_ids { Id }
import server/tables

// ## Callers

// In order of rank, since the library knows a role by its number.
pub type Role = employer | manager

pub type Manager = Staff<Text>

// The manager, who sees every employer's rows, or an employer, who sees only its own.
pub type Viewer = MaybeStaff<Text>

// Employers are numbered from 1, so this is nobody else's id.
const manager_id: Str = "0"

data TokenOwner is Row { id: Int }

// The manager's token is a setting. An employer's is stored, as its hash.
pub fn sign_in(request: http.SignInRequest, manager_token: keys.Key) -> auth.SignIn<Text> {
  proof = auth.verify_key("MANAGER_TOKEN", request.bearer(), manager_token) catch e {
    return auth.key_unavailable(e)
  }

  if proof is not none {
    return auth.by_proof_lookup(proof, _ => :found(copy manager_id, Int(Role.manager)))
  }

  auth.by_hash(request.bearer(), hash => {
    owner = Employers.whole().find_by_token<TokenOwner>("token_hash", hash) else return :unknown
    :found("{owner.id}", Int(Role.employer))
  })
}

// ## Employers

pub type Employers {}

Employers is tables.OfMember {
  name = "employer"
  member_column = "id"
}

pub Employers is row_ids.Table {
  Key = Int
  fn column() -> row_ids.Column { Employers.whole().ids_in("id") }
}

pub fn employers_for_manager(manager: Manager) -> sql.Writable<Employers, sql.Everyone> {
  Employers.whole().for_staff(manager)
}

pub fn visible_employers(viewer: Viewer) -> sql.Rows<Employers> {
  if viewer.staff is some(manager) { return Employers.whole().for_staff(manager).read_only() }
  Employers.readable(viewer.caller.owner())
}

// ## Rooms

pub type Rooms {}
pub data Room is Json, Row { id: Id<Rooms>, name: Text, cleaning_nights: Int }

Rooms is tables.Unowned {
  name = "room"
  Public = Room
}

pub Rooms is row_ids.Table {
  Key = Int
  fn column() -> row_ids.Column { Rooms.whole().ids_in("id") }
}

pub fn rooms_for_manager(manager: Manager) -> sql.Writable<Rooms, sql.Everyone> {
  Rooms.whole().for_staff(manager)
}
