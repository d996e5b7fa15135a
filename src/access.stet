// Who is calling, and which rows they may reach. A statement takes each table from one of these
// functions, and the library adds the owner's condition, so a handler can't forget it.

import json { Json }
import keys
import sql { Row }
import server/auth
import server/http { Staff }
import server/row_ids { Id }
import server/tables

// ## Callers

// In order of rank, since the library knows a role by its number.
pub type Role = employer | manager

pub type Manager = Staff<Text>

// Employers are numbered from 1, so this is nobody else's id.
const manager_id: Str = "0"

// The manager's token is a setting.
pub fn sign_in(request: http.SignInRequest, manager_token: keys.Key) -> auth.SignIn<Text> {
  proof = auth.verify_key("MANAGER_TOKEN", request.bearer(), manager_token) catch e {
    return auth.key_unavailable(e)
  }

  auth.by_proof_lookup(proof, _ => :found(copy manager_id, Int(Role.manager)))
}

// ## Rooms

pub type Rooms {}
pub data Room is Json, Row { id: Id<Rooms>, name: Text, cleaning_nights: Int }

Rooms is tables.Unowned {
  name = "room"
  Public = Room
}

pub Rooms is row_ids.Table {
  Key = Int
  fn column() -> row_ids.Column { Rooms.whole().ids_in("id") }
}

pub fn rooms_for_manager(manager: Manager) -> sql.Writable<Rooms, sql.Everyone> {
  Rooms.whole().for_staff(manager)
}
