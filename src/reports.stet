// What the director takes to the next donation drive.
import error
import json { Json }
import sql { Row }
import time { YearMonth }
import unicode
import server/db { Tx }
import server/http
import server/verbs { Verbs }
import ./access { Director, Warehouse }
import ./months
import ./needs { SizeNeed }
import ./sharing { Packs }
import ./sizes { DiaperSize, Tally }
import ./stock

pub fn add_routes(edit router: http.Router<access.Credential>) {
  // With the most agencies, these can pass the usual CPU limit on a slow machine.
  router.with(http.Options { cpu: 2s }, group => {
    group.query("GET /months/:month/unmet-need", show_unmet_need)
    group.query("GET /shopping-list", show_shopping_list)
  })
}

// One agency's unmet need in one size.
data LocalNeed is Row { neighborhood: Text, neighborhood_key: Text, size: DiaperSize, packs: Packs }

fn local_needs(edit tx: Tx, director: Director, month: YearMonth) -> List<LocalNeed> {
  tx.all<LocalNeed>("""
    select neighborhood, neighborhood_key, size, packs
    from {access.all_unmet_needs_to_read(director)}
    join {access.all_agencies_to_read(Warehouse.of_director(director))} on agency.id = agency_id
    where month = {month} order by agency_id
    """)
}

fn total_of(unmet: [LocalNeed], size: DiaperSize) -> Size {
  claim result == needed_in(unmet, size)

  unmet.sum(need => if need.size == size { need.packs } else { 0 })
}

// ## Unmet need

data Neighborhood is Json { name: Text, packs: Size, sizes: List<SizeNeed> }
data UnmetNeed is Json { packs: Size, sizes: List<SizeNeed>, neighborhoods: List<Neighborhood> }

fn summarize(unmet: [LocalNeed]) -> UnmetNeed {
  // The total, the sizes and the neighborhoods each count every need once.
  claim result.packs == all_packs(unmet)
  claim result.sizes.sum(need => need.packs) == all_packs(unmet)
  claim result.neighborhoods.sum(neighborhood => neighborhood.packs) == all_packs(unmet)

  // Each need is counted under its own size and its own neighborhood.
  claim lists_by_size(result.sizes, unmet)
  claim lists_by_neighborhood(result.neighborhoods, unmet)

  UnmetNeed {
    packs: unmet.sum(need => need.packs),
    sizes: by_size(unmet),
    neighborhoods: by_neighborhood(unmet),
  }
}

fn by_size(unmet: [LocalNeed]) -> List<SizeNeed> {
  claim result.sum(need => need.packs) == all_packs(unmet)
  claim lists_by_size(result, unmet)

  totals = DiaperSize.all.map(size => SizeNeed { size, packs: total_of(unmet, size) })
  proof sizes_add_up(unmet)
  prove totals.sum(need => need.packs) == all_packs(unmet)
  prove every size: DiaperSize { totals[Int(size)].size == size }
  totals.filter(need => need.packs > 0)
}

// The neediest comes first.
fn by_neighborhood(unmet: [LocalNeed]) -> List<Neighborhood> {
  claim result.sum(neighborhood => neighborhood.packs) == all_packs(unmet)
  claim lists_by_neighborhood(result, unmet)

  groups = unmet.group_by(need => copy need.neighborhood_key)
  proof sum_by_groups(unmet, need => copy need.neighborhood_key, groups, need => need.packs)
  listed = groups.map((_, group) => Neighborhood(group))
  prove listed.sum(each => each.packs)
    == groups.entry_list().sum(entry => entry.value.sum(need => need.packs))
  prove every _, group in groups { unmet.has(group[0]) and group == needs_near(group[0], unmet) }
  prove every need in unmet { groups[need.neighborhood_key] == needs_near(need, unmet) }
  prove lists_by_neighborhood(listed, unmet)
  listed.sorted_by(neighborhood => -neighborhood.packs)
}

// It's spelled as its earliest agency spells it.
fn Neighborhood.new(local: [LocalNeed]) -> Neighborhood {
  proved require not local.is_empty()
  claim describes(result, local)

  Neighborhood {
    name: unicode.trim(local[0].neighborhood),
    packs: local.sum(need => need.packs),
    sizes: by_size(local),
  }
}

fn show_unmet_need(director: Director, edit tx: Tx, month: YearMonth) -> UnmetNeed {
  if months.status_of(edit tx, month) is :open {
    fail error.conflict("That month hasn't been allocated yet.", code: "wrong_status")
  }

  summarize(local_needs(edit tx, director, month))
}

// ## The shopping list

data Item is Json { size: DiaperSize, unmet: Size, available: Size, to_buy: Size }
data ShoppingList is Json { month: YearMonth?, items: List<Item> }

// Packs that have been returned or donated since the allocation needn't be bought.
fn items_to_buy(unmet: [LocalNeed], pool: Tally) -> List<Item> {
  // Buying the list would meet every need, with no pack to spare.
  claim every size: DiaperSize {
    if needed_in(unmet, size) > pool.packs_of(size) {
      any item in result { item.size == size }
    }
  }

  claim result.all_distinct(item => item.size)
  claim every item in result {
    item.unmet == needed_in(unmet, item.size)
      and item.available == pool.packs_of(item.size)
      and item.to_buy == item.unmet - item.available
      and item.to_buy > 0
  }

  by_size(unmet).filter_map(need => {
    available = pool.packs_of(need.size)
    if need.packs <= available { return none }
    Item { size: need.size, unmet: need.packs, available, to_buy: need.packs - available }
  })
}

fn show_shopping_list(director: Director, edit tx: Tx) -> ShoppingList {
  month = months.last_allocated(edit tx) else return ShoppingList { month: none, items: [] }
  unmet = local_needs(edit tx, director, month)
  pool = stock.pool(edit tx, Warehouse.of_director(director))
  ShoppingList { month, items: items_to_buy(unmet, pool) }
}

// ## The terms that the claims use

spec fn all_packs(unmet: [LocalNeed]) -> Int { unmet.sum(need => need.packs) }

spec fn needed_in(unmet: [LocalNeed], size: DiaperSize) -> Int {
  unmet.sum(need => if need.size == size { need.packs } else { 0 })
}

// Each size that's needed is listed once, with its total, and no other is.
spec fn lists_by_size(listed: [SizeNeed], unmet: [LocalNeed]) -> Bool {
  (every need in listed { need.packs == needed_in(unmet, need.size) and need.packs > 0 })
    and listed.all_distinct(need => need.size)
    and every size: DiaperSize {
      if needed_in(unmet, size) > 0 {
        any need in listed { need.size == size }
      }
    }
}

spec fn lists_by_neighborhood(listed: [Neighborhood], unmet: [LocalNeed]) -> Bool {
  (every each in listed {
    any need in unmet { describes(each, needs_near(need, unmet)) }
  })
    and every need in unmet {
      any each in listed { describes(each, needs_near(need, unmet)) }
    }
}

spec fn needs_near(need: LocalNeed, unmet: [LocalNeed]) -> [LocalNeed] {
  unmet.filter(other => other.neighborhood_key == need.neighborhood_key)
}

spec fn describes(neighborhood: Neighborhood, local: [LocalNeed]) -> Bool {
  neighborhood.packs == all_packs(local) and lists_by_size(neighborhood.sizes, local)
}

proof fn sizes_add_up(unmet: [LocalNeed]) {
  claim DiaperSize.all.sum(size => needed_in(unmet, size)) == all_packs(unmet)
}
