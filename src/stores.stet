// The admin adds stores.
import json { Json }
import sql { Row }
import tzdata
import server/db { Tx }
import server/http { Created, Staff }
import server/row
import server/verbs { Verbs }
import ./access

pub fn add_routes(edit router: http.Router<Text>) { router.change("POST /stores", add_store) }

pub type Name = Text where 1 <= it.char_count() <= 200

// A time in a request. An earlier one is surely a clock that was never set.
const year_2000 = Moment.from_seconds(946_684_800)
pub type Time = Moment where it >= year_2000, "must be in 2000 or later"

pub data Added is Json, Row { id: Int }

type ZoneName = Text where tzdata.load(it) is not none, "must be a time zone, such as Europe/Paris"
data NewStore is Json { name: Name, time_zone: ZoneName }

fn add_store(admin: Staff<Text>, edit tx: Tx, new: NewStore) -> Created<Added> {
  Created(row.required(tx.execute_one<Added>("""
    insert into {access.all_stores(admin)} (name, time_zone) values ({new.name}, {new.time_zone})
    returning *
    """)))
}
