// A manager sets the store's weekly hours, and its closures.
import json { Json }
import sql { Row }
import server/db { Tx }
import server/http { Created }
import server/row
import server/verbs { Verbs }
import ./access { Clerk, Manager, Store }
import ./calendar { Calendar, Closure, Timetable, Week }
import ./stores { Added, Time }

pub fn add_routes(edit router: http.Router<Text>) {
  router.query("GET /opening-hours", show_hours)
  router.change("PUT /opening-hours", set_hours)
  router.change("POST /closures", add_closure)
  router.change("DELETE /closures/:id", remove_closure)
}

data TimetableRow is Row { since: Moment, week: json.AsText<Week> }

pub fn calendar_of(edit tx: Tx, store: Store) -> Calendar {
  rows = tx.all<TimetableRow>("select * from {access.timetables(store)} order by since")
  Calendar {
    zone: stores.zone_of(edit tx, store),
    timetables: rows.map(each => Timetable { since: each.since, week: each.week.value }),
    closures: tx.all<Closure>("select * from {access.closures(store)} order by starts_at, id"),
  }
}

data Hours is Json { timetables: List<Timetable>, closures: List<Closure> }

fn show_hours(clerk: Clerk, edit tx: Tx) -> Hours {
  found = calendar_of(edit tx, clerk.store)
  Hours { timetables: found.timetables, closures: found.closures }
}

data NewHours is Json { since: Time? = none, week: Week }

// Replaces whatever hours were set for the time from `since` on.
fn set_hours(manager: Manager, edit tx: Tx, new: NewHours) {
  since: Moment = new.since else Clock.now()
  timetables = access.writable_timetables(manager)
  tx.execute("delete from {timetables} where since >= {since}")
  tx.insert(timetables, TimetableRow { since, week: json.AsText(new.week) })
}

data NewClosure is Json { starts_at: Time, ends_at: Time }
  where starts_at < ends_at, "must start before it ends"

fn add_closure(manager: Manager, edit tx: Tx, new: NewClosure) -> Created<Added> {
  Created(row.required(tx.execute_one<Added>("""
    insert into {access.writable_closures(manager)} (starts_at, ends_at)
    values ({new.starts_at}, {new.ends_at}) returning *
    """)))
}

fn remove_closure(manager: Manager, edit tx: Tx, id: Int) {
  tx.must_change("delete from {access.writable_closures(manager)} where id = {id}")
}
