// Employers add their workers.
import error
import json { Json }
import sql { Row }
import server/db { Page, Tx }
import server/http { Created }
import server/owned
import server/row
import server/row_ids { Id }
import server/verbs { Verbs }
import ./access { AsEmployer, Viewer, Workers }

pub fn add_routes(edit router: http.Router<Text>) {
  router.change("POST /workers", add_worker)
  router.read("GET /workers", list_workers)
}

const max_workers_per_employer = 20_000

type WorkerName = Text where 1 <= it.char_count() <= 100

data NewWorker is Json { name: WorkerName }
pub data Worker is Json, Row { id: Id<Workers>, employer_id: Int, name: Text }

fn add_worker(employer: AsEmployer, edit tx: Tx, new: NewWorker) -> Created<Worker> {
  access.lock_employer(edit tx, employer)
  workers = access.own_workers(employer)
  if row.required(tx.one<Int>("select count(*) from {workers}")) >= max_workers_per_employer {
    fail error.conflict("An employer may have {max_workers_per_employer} workers.", code: "quota")
  }

  Created(
    row.required(
      tx.execute_one<Worker>("insert into {workers} (name) values ({new.name}) returning *")
    )
  )
}

fn list_workers(viewer: Viewer, paging: owned.Wanted<1000>) -> Page<Worker> {
  db.page<Worker>(access.visible_workers(viewer), "id", paging.page())
}
