// Judges each saved outage by what's known now. Nothing here is saved, so a correction can withdraw
// a loss, or bring it back.
import sql { Row }
import server/db { Tx }
import ./access { Manager }
import ./outages { Outage }
import ./suspicion { expected_in }
import ./traffic { Traffic }

// An outage, with what's now known of its product. Uploads that came after its check may show that
// the product was still selling for a while, or that the shelf had simply sold out.
pub data Checked is Row {
  outage: Outage,
  last_sale: Moment?,
  recorded: Int,  // The total of the record that the check was shown.
  // The sales of the whole hours between the previous count and the check.
  sold_then: Int,
  sold_now: Int,
  // The check's own hour: what it found, what deliveries and counts then added, and the sales.
  found: Int,
  added_in_hour: Int,
  sold_in_hour: Int,
}

pub fn Checked.lost_units(self, traffic: Traffic) -> F64 {
  spec outage = @outage
  spec sold_out = @recorded + @sold_then <= @sold_now
  spec sold_just_before = @sold_in_hour > @found + @added_in_hour

  // Nothing is lost once the whole record has sold, or if some sales in the check's own hour can
  // only have come before it. Any other loss is at the pace that was saved.
  claim if sold_out or sold_just_before {
    result == 0.0
  } else {
    identical(
      result,
      expected_in(outage.silence(@last_sale, traffic), outage.pace.units, outage.pace.customers),
    )
  }

  if @recorded - (@sold_now - @sold_then) <= 0 { return 0.0 }
  if @sold_in_hour > @found + @added_in_hour { return 0.0 }
  expected_in(@outage.silence(@last_sale, traffic), @outage.pace.units, @outage.pace.customers)
}

// An outage's check is the count of the same moment. It found nothing on the shelf, so its change
// there undid the figure that it was shown. Sales never touch the back room's figure, and those
// that were entered after the check changed nothing.
pub fn load(edit tx: Tx, manager: Manager, start: Moment, end: Moment) -> List<Checked> {
  (sales, movements) = (access.sales(manager.store), access.movements(manager.store))
  tx.all<Checked>("""
    select product_id, starts_at, ends_at, units, customers, price,
      (select max(hour) from {sales}
        where product_id = outage.product_id
          and hour <= outage.ends_at - interval '1 hour') as last_sale,
      (earlier.back - counted.shelf)::bigint as recorded,
      (select coalesce(-sum(shelf), 0)::bigint from {movements}
        where product_id = outage.product_id and kind = 'sale'
          and at > earlier.counted_at + interval '1 hour' and at <= outage.ends_at) as sold_then,
      (select coalesce(sum(sale.units), 0) from {sales}
        where product_id = outage.product_id
          and hour > earlier.counted_at and hour <= outage.ends_at - interval '1 hour') as sold_now,
      (earlier.back + counted.back)::bigint as found,
      (select coalesce(sum(greatest(shelf + back, 0)), 0)::bigint from {movements}
        where product_id = outage.product_id and kind in ('delivery', 'count')
          and id > counted.id and at < own_hour.hour + interval '1 hour') as added_in_hour,
      coalesce(own_hour.sold, 0) as sold_in_hour
    from {access.outages(manager)}
      left join lateral (
        select hour, sale.units as sold from {sales}
        where product_id = outage.product_id
          and hour > outage.ends_at - interval '1 hour' and hour <= outage.ends_at
        limit 1) own_hour on true,
      lateral (
        select id, shelf, back from {movements}
        where product_id = outage.product_id and kind = 'count' and at = outage.ends_at
        order by id limit 1) counted,
      lateral (
        select coalesce(sum(back), 0) as back,
          coalesce(max(at) filter (where kind = 'count'), '-infinity') as counted_at
        from {movements}
        where product_id = outage.product_id and kind <> 'sale' and id < counted.id) earlier
    where ends_at >= {start} and ends_at < {end} order by ends_at
    """)
}
