// The short list of products that a clerk should go and look at.
import json { Json }
import server/db { Tx }
import server/http
import server/verbs { Verbs }
import ./access { Clerk }
import ./assess
import ./stock { Levels }
import ./suspicion
import ./traffic { Silence }

// It's a `query`, so it can't save anything.
pub fn add_routes(edit router: http.Router<Text>) {
  router.with(assess.whole_store, group => group.query("GET /checklist", show_checklist))
}

type Length = Int where 1 <= it <= 50
data Wanted is http.Query { limit: Length = 10 }

data Item is Json {
  sku: Text,
  name: Text,
  recorded: Levels,
  silence: Silence,
  expected_units: F64,
  chance_of_silence: F64,
}

// `judged_until` tells a list that's empty because all is well from one whose uploads have stopped.
data Checklist { judged_until: Moment?, suspects: Int, items: List<Item> }
Checklist is Json { writes_null = true }

fn show_checklist(clerk: Clerk, edit tx: Tx, wanted: Wanted) -> Checklist {
  traffic = assess.traffic_of(edit tx, clerk.store)
  suspects = assess.suspects(edit tx, clerk.store, traffic)
  items = suspects.first_items(wanted.limit).map(suspect => Item {
    sku: suspect.product.sku,
    name: suspect.product.name,
    recorded: suspect.product.stock,
    silence: suspect.evidence.silence,
    expected_units: suspicion.to_hundredths(suspect.evidence.expected_units()),
    chance_of_silence: suspect.evidence.chance_of_silence(),
  })

  judged_until = traffic.hours.last().map(upload => upload.hour + 1h)
  Checklist { judged_until, suspects: suspects.size, items }
}
