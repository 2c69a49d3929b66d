// The likely causes of a silence, in the order that a clerk should try them.
import json { Json }
import ./catalog { Product }
import ./history { History }
import ./traffic { Silence, Traffic }

type Cause = in_back | similar_overselling | delivery_unsold | missing

pub data Hint is Json { cause: Cause, advice: Text, similar_sku: Text? = none }

// A product of the same family that sells more than it should. It may have been delivered, shelved
// or rung up in the silent one's place, or be what customers take instead.
pub data Overseller { sku: Text, name: Text, extra_units: Int, sign: Sign }
type Sign = above_pace | beyond_record

// Returns how far `sold` is above what was `usual` among the pace's customers, of whom the silence
// had this `share`. It has to be three standard deviations over, allowing for luck in the pace too.
fn excess(sold: Int, usual: Int, share: F64) -> F64? {
  expected = F64(usual) * share
  extra = F64(sold) - expected
  if extra < max(3.0, 3.0 * (expected * (1.0 + share)).sqrt()) { none } else { extra }
}

pub fn overseller(
  similar: Product,
  past: History,
  silence: Silence,
  traffic: Traffic,
) -> Overseller? {
  (sku, name) = (similar.sku, similar.name)
  if similar.stock.total() < 0 {
    return Overseller { sku, name, extra_units: -similar.stock.total(), sign: :beyond_record }
  }

  pace = try past.pace_until(silence.since, traffic)
  share = F64(silence.customers) / F64(pace.customers)
  sold = past.sold_in(traffic.since(silence.since))
  extra = try excess(sold.units, pace.units, share)

  // One customer who clears a shelf doesn't show a mix-up.
  if excess(sold.baskets_at(pace.basket_size), pace.baskets, share) is none { return none }
  extra_units = extra.round().to_int() else panic("it's no more than the units sold")
  Overseller { sku, name, extra_units, sign: :above_pace }
}

fn in_back(product: Product) -> Hint {
  cases = product.stock.back / product.case_size
  amount = if product.case_size > 1 and cases > 0 {
    "{cases.with_noun("full case", "full cases")} ({product.stock.back} units in all)"
  } else {
    product.stock.back.with_noun("unit", "units")
  }

  Hint { cause: :in_back, advice: "Look in the back room, where the record has {amount}." }
}

fn overselling(similar: Overseller) -> Hint {
  bar = match similar.sign {
    :above_pace => "usual"
    :beyond_record => "the record had"
  }

  advice = "{similar.name} has sold {similar.extra_units} more than {bar}. "
    + "See whether the two were mixed up on the shelf, at the till or in a delivery."
  Hint { cause: :similar_overselling, advice, similar_sku: similar.sku }
}

const max_oversellers = 3

// `delivered` is the units that have arrived during the silence.
pub fn for_product(product: Product, oversellers: [Overseller], delivered: Int) -> List<Hint> {
  claim not result.is_empty()

  var hints = List<Hint>()
  if product.stock.back > 0 { hints.push(in_back(product)) }

  strongest = oversellers.sorted_by(similar => -similar.extra_units)
  for similar in strongest.first_items(max_oversellers) { hints.push(overselling(similar)) }

  if delivered > 0 {
    advice = "Nothing has sold since {delivered.with_noun("unit was", "units were")} delivered. "
      + "See whether the delivery really came, and where it was put."
    hints.push(Hint { cause: :delivery_unsold, advice })
  }

  if hints.is_empty() {
    advice = "Look behind and beside its place, and check its label. If it isn't there, it was probably stolen or damaged."
    hints.push(Hint { cause: :missing, advice })
  }

  hints
}
