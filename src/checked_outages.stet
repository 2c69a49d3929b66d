// Judges each saved outage by what's known now. Nothing here is saved, so a correction can withdraw
// a loss, or bring it back.
import sql { Row }
import server/db { Tx }
import ./access { Manager }
import ./movement { Kind }
import ./outages { Outage }
import ./past_counts
import ./stock { Levels }
import ./suspicion { expected_in }
import ./traffic { Traffic }

// A product's sales before a check. The totals are of the whole hours since the previous count.
data SalesBefore is Row {
  last_sale: Moment?,    // The last hour with a sale that was over by the check.
  sold_off_record: Int,  // What had come off the record when the check was shown it.
  sold_in_uploads: Int,  // What the uploads say now, with any that were late or corrected.
}

// The hour that a check was in. Both figures are 0 unless its upload has a sale of the product.
data OwnHour is Row {
  sold: Int,
  added: Int,  // What deliveries and counts added to the total in the rest of that hour.
}

// An outage, with its check's count and the product's sales around it.
pub data Checked is Row {
  outage: Outage,
  difference: Levels,
  shown_back: Int,
  before: SalesBefore,
  own_hour: OwnHour,
}

// The check found nothing on the shelf, so all that it was shown there was missing.
fn Checked.shown(self) -> Levels { Levels { shelf: -@difference.shelf, back: @shown_back } }
fn Checked.found(self) -> Levels { Levels { shelf: 0, back: @shown_back + @difference.back } }

// Whether the sales that were uploaded after the check account for the whole record.
fn Checked.had_sold_out(self) -> Bool {
  @before.sold_in_uploads - @before.sold_off_record >= @shown().total()
}

// Whether the check's own hour sold more than the store had after it, so some sold before it.
fn Checked.sold_just_before(self) -> Bool { @own_hour.sold > @found().total() + @own_hour.added }

pub fn Checked.lost_units(self, traffic: Traffic) -> F64 {
  spec outage = @outage
  spec recorded = @shown_back - @difference.shelf
  spec sold_out = recorded + @before.sold_off_record <= @before.sold_in_uploads
  spec sold_just_before = @own_hour.sold > @shown_back + @difference.back + @own_hour.added

  // Nothing is lost once the whole record has sold, or if some sales in the check's own hour can
  // only have come before it. Any other loss is at the pace that was saved.
  claim if sold_out or sold_just_before {
    result == 0.0
  } else {
    spec silence = outage.silence(@before.last_sale, traffic)
    identical(result, expected_in(silence, outage.pace.units, outage.pace.customers))
  }

  if @had_sold_out() or @sold_just_before() { return 0.0 }
  silence = @outage.silence(@before.last_sale, traffic)
  expected_in(silence, @outage.pace.units, @outage.pace.customers)
}

// ## Reading them
//
// It's one statement, which is built in three layers. Each adds columns to the one before.

data WithCount is Row {
  outage: Outage,
  count_id: Int,
  difference: Levels,
  shown_back: Int,
  previous_count_at: Moment,
}

// An outage's check is the count of the moment at which it ended.
fn with_count(manager: Manager) -> sql.Rows<WithCount> {
  """
    select product_id, starts_at, ends_at, units, customers, price, counted.*
    from {access.outages(manager)}, lateral (
      select id as count_id, shelf, back, shown_back, previous_by_entry as previous_count_at
      from {past_counts.all(manager.store)}
      where product_id = outage.product_id and at = outage.ends_at order by id limit 1) counted
    """
}

data WithSalesBefore is Row { checked: WithCount, before: SalesBefore }

// A sale's movement is dated at its hour's end, and changed nothing if it came after the check.
fn with_sales_before(manager: Manager) -> sql.Rows<WithSalesBefore> {
  (sales, movements) = (access.sales(manager.store), access.movements(manager.store))
  """
    select with_count.*,
      (select max(hour) from {sales}
        where product_id = with_count.product_id
          and hour <= with_count.ends_at - interval '1 hour') as last_sale,
      (select coalesce(-sum(shelf), 0)::bigint from {movements}
        where product_id = with_count.product_id and kind = {Kind.sale}
          and at > with_count.previous_count_at + interval '1 hour'
          and at <= with_count.ends_at) as sold_off_record,
      (select coalesce(sum(units), 0) from {sales}
        where product_id = with_count.product_id and hour > with_count.previous_count_at
          and hour <= with_count.ends_at - interval '1 hour') as sold_in_uploads
    from {with_count(manager)}
    """
}

// Returns the outages that ended from `start` until `end`. This layer adds each check's own hour.
pub fn load(edit tx: Tx, manager: Manager, start: Moment, end: Moment) -> List<Checked> {
  tx.all<Checked>("""
    select with_sales_before.*, coalesce(own_hour.units, 0) as sold,
      (select coalesce(sum(greatest(shelf + back, 0)), 0)::bigint
        from {past_counts.staff_movements(manager.store)}
        where product_id = with_sales_before.product_id and kind in ({Kind.delivery}, {Kind.count})
          and id > with_sales_before.count_id and at < own_hour.hour + interval '1 hour') as added
    from {with_sales_before(manager)} left join lateral (
      select hour, units from {access.sales(manager.store)}
      where product_id = with_sales_before.product_id
        and hour > with_sales_before.ends_at - interval '1 hour' and hour <= with_sales_before.ends_at
      limit 1) own_hour on true
    where ends_at >= {start} and ends_at < {end} order by ends_at
    """)
}
