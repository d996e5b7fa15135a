// The manager adds employers, changes their rates, and hands out their tokens.
import error
import json { Json }
import sql { Row }
import server/auth
import server/db { Page, Tx }
import server/http { Created }
import server/owned
import server/row_ids { Id }
import server/verbs { Verbs }
import ./access { Employers, Manager, Viewer }

pub fn add_routes(edit router: http.Router<Text>) {
  router.change("POST /employers", add_employer)
  router.read("GET /employers", list_employers)
  router.change("PUT /employers/:id/rate", change_rate, key: :ignored)

  // A token is never stored, so a retry can't be sent the same one. It gets a new one.
  router.change("POST /employers/:id/token", replace_token, key: :ignored)
}

pub type Dollars = Decimal(2)
pub type NightlyRate = Dollars where 0 <= it <= 10_000
type EmployerName = Text where 1 <= it.char_count() <= 100

data NewEmployer is Json { name: EmployerName, nightly_rate: NightlyRate }
pub data Employer is Json, Row { id: Id<Employers>, name: Text, nightly_rate: NightlyRate }

fn add_employer(manager: Manager, edit tx: Tx, new: NewEmployer) -> Created<Employer> {
  employer = tx.execute_one<Employer>("""
    insert into {access.employers_for_manager(manager)} (name, nightly_rate)
    values ({new.name}, {new.nightly_rate})
    on conflict (name) do nothing returning *
    """)
    else fail error.conflict("Another employer has that name.", code: "name_taken")

  Created(employer)
}

fn list_employers(viewer: Viewer, paging: owned.Wanted<1000>) -> Page<Employer> {
  db.page<Employer>(access.visible_employers(viewer), "id", paging.page())
}

data NewRate is Json { nightly_rate: NightlyRate }

// The database keeps the old rate for the nights that are past or closed.
fn change_rate(manager: Manager, edit tx: Tx, id: Int, new: NewRate) -> Employer {
  // A night is given its room either before this or after it, and never across it.
  _ = access.take_turn(edit tx)
  error.found(tx.execute_one<Employer>("""
    update {access.employers_for_manager(manager)} set nightly_rate = {new.nightly_rate}
    where id = {id} returning *
    """))
}

// The employer's last token stops working.
fn replace_token(manager: Manager, edit tx: Tx, id: Int) -> http.Response {
  token = auth.new_token()
  tx.must_change(
    "update {access.employers_for_manager(manager)} set token_hash = {token.hash} where id = {id}"
  )
  http.json_with_token(201, "token", token)
}
