// Employers add their workers, and enter their schedules.
import error
import json { Json }
import sql { Row }
import server/db { Page, Tx }
import server/http { Created }
import server/owned
import server/row
import server/row_ids { Id }
import server/verbs { Verbs }
import ./access { AsEmployer, Viewer, Workers }
import ./collisions { Outcome }
import ./planner { ScheduledWorker }
import ./schedule { Refusal, Schedule }

pub fn add_routes(edit router: http.Router<Text>) {
  router.change("POST /workers", add_worker)
  router.read("GET /workers", list_workers)
  router.read("GET /workers/:id/schedule", show_schedule)
  router.with(planner.route_limits, group => {
    group.change("PUT /workers/:id/schedule", replace_schedule, key: :ignored)
  })
}

const max_workers_per_employer = 20_000

type WorkerName = Text where 1 <= it.char_count() <= 100

data NewWorker is Json { name: WorkerName }
pub data Worker is Row { id: Id<Workers>, employer_id: Int, name: Text, regular_room_id: Int? }
pub Worker is Json { writes_null = true }

fn add_worker(employer: AsEmployer, edit tx: Tx, new: NewWorker) -> Created<Worker> {
  access.lock_employer(edit tx, employer)
  workers = access.own_workers(employer)
  if row.required(tx.one<Int>("select count(*) from {workers}")) >= max_workers_per_employer {
    fail error.conflict("An employer may have {max_workers_per_employer} workers.", code: "quota")
  }

  Created(
    row.required(
      tx.execute_one<Worker>("insert into {workers} (name) values ({new.name}) returning *")
    )
  )
}

fn list_workers(viewer: Viewer, paging: owned.Wanted<1000>) -> Page<Worker> {
  db.page<Worker>(access.visible_workers(viewer), "id", paging.page())
}

fn show_schedule(viewer: Viewer, id: Int) -> Schedule {
  found = db.one<ScheduledWorker>("select * from {access.visible_workers(viewer)} where id = {id}")
  error.found(found).schedule.value
}

// The schedule is replaced whole, so that a worker who moves from one rotation to another never
// gives up the nights that the two have in common.
fn replace_schedule(employer: AsEmployer, edit tx: Tx, id: Int, new: Schedule) -> Outcome {
  turn = access.take_turn(edit tx)
  tonight = turn.now.tonight.day_number()
  workers = access.own_workers(employer)
  saved = error.found(tx.find<ScheduledWorker>(workers, id))
  if new.refusal(saved.schedule.value, tonight) is some(refusal) { fail explain(refusal) }

  changed = ScheduledWorker { ..saved, schedule: json.AsText(new) }
  tx.must_change("update {workers} set schedule = {changed.schedule} where id = {id}")
  planner.reschedule(edit tx, turn, changed)
  collisions.outcome(
    edit tx,
    access.own_bookings(employer),
    workers.read_only(),
    id,
    turn.now.tonight,
  )
}

fn explain(refusal: Refusal) -> error.Error {
  reason: error.Sentence = match refusal {
    :ends_before_start => "A rotation's last night is before its first."
    :rotations_overlap => "Two rotations overlap. End one before the next begins."
    :too_far_ahead => "A schedule may reach {schedule.max_nights_ahead} nights past tonight."
    :extra_night_is_past => "An extra night can't be added once it has passed."
  }

  error.bad_request(reason, code: "{refusal}")
}
