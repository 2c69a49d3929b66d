// The counts that are saved, as the late moves' limit and the report both need them. What a clerk
// was shown isn't saved, but it's the sum of the movements that were entered before the count.
import sql { Row }
import ./access { Store }
import ./movement { Kind }
import ./stock { Levels }

// Every movement but the sales, which are most of them. The kind is written out, and not sent as a
// value, because only then can Postgres tell that the index movement_by_staff has these rows.
pub fn staff_movements(store: Store) -> sql.Rows<access.Movements> {
  access.movements(store).where("kind <> 'sale'")
}

pub data PastCount is Row {
  id: Int,
  product_id: Int,
  at: Moment,
  difference: Levels,
  shown_shelf: Int,  // This reads all of the product's sales, if a statement uses it.
  shown_back: Int,
  // The time of the count before it, or -infinity. These differ only if servers' clocks disagreed.
  previous_by_date: Moment,
  previous_by_entry: Moment,
}

pub fn all(store: Store) -> sql.Rows<PastCount> {
  (movements, by_staff) = (access.movements(store), staff_movements(store))
  """
    select counted.id, product_id, at, shelf, back, shown_back, previous_by_entry,
      (select coalesce(sum(shelf), 0)::bigint from {movements}
        where product_id = counted.product_id and id < counted.id) as shown_shelf,
      (select coalesce(max(at), '-infinity') from {by_staff}
        where product_id = counted.product_id and kind = {Kind.count}
          and at < counted.at) as previous_by_date
    from (select * from {by_staff} where kind = {Kind.count}) counted,
      lateral (
        select coalesce(sum(back), 0)::bigint as shown_back,
          coalesce(max(at) filter (where kind = {Kind.count}), '-infinity') as previous_by_entry
        from {by_staff} where product_id = counted.product_id and id < counted.id) earlier
    """
}
