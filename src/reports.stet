// What the director takes to the next donation drive.
import error
import json { Json }
import sql { Row }
import time { YearMonth }
import unicode
import server/db { Tx }
import server/http
import server/verbs { Verbs }
import ./access { Director, Warehouse }
import ./months
import ./needs { SizeNeed }
import ./sharing { Packs }
import ./sizes { DiaperSize, Tally }
import ./stock

pub fn add_routes(edit router: http.Router<Text>) {
  // With the most agencies, these can pass the usual CPU limit on a slow machine.
  router.with(http.Options { cpu: 2s }, group => {
    group.query("GET /months/:month/unmet-need", show_unmet_need)
    group.query("GET /shopping-list", show_shopping_list)
  })
}

// One agency's unmet need in one size.
data LocalNeed is Row { neighborhood: Text, neighborhood_key: Text, size: DiaperSize, packs: Packs }

fn local_needs(edit tx: Tx, director: Director, month: YearMonth) -> List<LocalNeed> {
  tx.all<LocalNeed>("""
    select neighborhood, neighborhood_key, size, packs
    from {access.all_unmet_needs(director)}
    join {access.all_agencies(director)} on agency.id = agency_id
    where month = {month} order by agency_id
    """)
}

fn total_of(unmet: [LocalNeed], size: DiaperSize) -> Size {
  unmet.sum(need => if need.size == size { need.packs } else { 0 })
}

// ## Unmet need

data Neighborhood is Json { name: Text, packs: Size, sizes: List<SizeNeed> }
data UnmetNeed is Json { packs: Size, sizes: List<SizeNeed>, neighborhoods: List<Neighborhood> }

fn by_size(unmet: [LocalNeed]) -> List<SizeNeed> {
  DiaperSize.all
    .map(size => SizeNeed { size, packs: total_of(unmet, size) })
    .filter(need => need.packs > 0)
}

// The neediest comes first. Each is spelled as its earliest agency spells it.
fn by_neighborhood(unmet: [LocalNeed]) -> List<Neighborhood> {
  unmet
    .group_by(need => copy need.neighborhood_key)
    .map((_, group) => Neighborhood {
      name: unicode.trim(group[0].neighborhood),
      packs: group.sum(need => need.packs),
      sizes: by_size(group),
    })
    .sorted_by(neighborhood => -neighborhood.packs)
}

fn show_unmet_need(director: Director, edit tx: Tx, month: YearMonth) -> UnmetNeed {
  if months.status_of(edit tx, month) is :open {
    fail error.conflict("That month hasn't been allocated yet.", code: "wrong_status")
  }

  unmet = local_needs(edit tx, director, month)
  UnmetNeed {
    packs: unmet.sum(need => need.packs),
    sizes: by_size(unmet),
    neighborhoods: by_neighborhood(unmet),
  }
}

// ## The shopping list

data Item is Json { size: DiaperSize, unmet: Size, available: Size, to_buy: Size }
data ShoppingList is Json { month: YearMonth?, items: List<Item> }

// Packs that have been returned or donated since the allocation needn't be bought.
fn items_to_buy(unmet: [SizeNeed], pool: Tally) -> List<Item> {
  unmet.filter_map(need => {
    available = pool.packs_of(need.size)
    if need.packs <= available { return none }
    Item { size: need.size, unmet: need.packs, available, to_buy: need.packs - available }
  })
}

fn show_shopping_list(director: Director, edit tx: Tx) -> ShoppingList {
  month = months.last_allocated(edit tx) else return ShoppingList { month: none, items: [] }
  unmet = by_size(local_needs(edit tx, director, month))
  pool = stock.pool(edit tx, Warehouse.of_director(director))
  ShoppingList { month, items: items_to_buy(unmet, pool) }
}
