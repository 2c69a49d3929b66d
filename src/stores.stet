// The admin adds stores.
import json { Json }
import sql { Row }
import tzdata
import zone { Zone }
import server/db { Tx }
import server/http { Created, Staff }
import server/row
import server/verbs { Verbs }
import ./access { Store }
import ./calendar { Week }

pub fn add_routes(edit router: http.Router<Text>) { router.change("POST /stores", add_store) }

pub type Name = Text where 1 <= it.char_count() <= 200

// A time in a request. An earlier one is surely a clock that was never set, and a later one
// couldn't be shown in RFC 3339.
const year_2000 = Moment.from_seconds(946_684_800)
const year_10000 = Moment.from_seconds(253_402_300_800)

pub type Time = Moment
  where it >= year_2000, "must be in 2000 or later",
    it < year_10000, "must be in 9999 or earlier, in UTC"

pub data Added is Json, Row { id: Int }

type ZoneName = Text where tzdata.load(it) is not none, "must be a time zone, such as Europe/Paris"
data NewStore is Json { name: Name, time_zone: ZoneName, week: Week }

fn add_store(admin: Staff<Text>, edit tx: Tx, new: NewStore) -> Created<Added> {
  added = row.required(tx.execute_one<Added>("""
    insert into {access.all_stores(admin)} (name, time_zone) values ({new.name}, {new.time_zone})
    returning *
    """))

  // A store's first hours reach back over any history that it uploads.
  tx.execute("""
    insert into {access.all_timetables(admin)} (store_id, since, week)
    values ({added.id}, {year_2000}, {json.AsText(new.week)})
    """)
  Created(added)
}

pub fn zone_of(edit tx: Tx, store: Store) -> Zone {
  name = row.required(tx.one<Text>("select time_zone from {access.own_store(store)}"))
  tzdata.load(name) else panic("a store's time zone was checked when it was added")
}
