// Works out the unmet need that one month passes to the next.
import ./allocation { Portion }
import ./sharing { Packs }
import ./sizes { DiaperSize }

pub data NeedKey { agency_id: Int, size: DiaperSize }

// The packs that each agency still lacks, in each size. A need that's met has no entry.
pub type Needs = Map<NeedKey, Packs>

pub fn key_of(portion: Portion) -> NeedKey {
  NeedKey { agency_id: portion.line.agency_id, size: portion.line.size }
}

// A request is taken to include the need that was carried over, so the two aren't added.
fn left_unmet(carried: Packs, portion: Portion) -> Packs {
  require portion.total() <= portion.line.packs

  max(carried, portion.line.packs) - portion.total()
}

pub fn unmet_after(carried: Needs, portions: [Portion]) -> Needs {
  // What was given and what's still unmet cover both the old need and the request, and add up to
  // just one of them.
  claim if has_one_portion_per_key(portions) {
    every portion in portions {
      counts_once(
        portion.total() + (result.get(key_of(portion)) else 0),
        carried.get(key_of(portion)) else 0,
        portion.line.packs,
      )
    }
  }

  // A need that isn't requested again neither grows nor is forgotten.
  claim every key: NeedKey {
    if not portions.any(portion => key_of(portion) == key) { result.get(key) == carried.get(key) }
  }

  var unmet = copy carried
  for at, portion in portions {
    invariant if has_one_portion_per_key(portions) {
      every done in portions[..at] {
        counts_once(
          done.total() + (unmet.get(key_of(done)) else 0),
          carried.get(key_of(done)) else 0,
          done.line.packs,
        )
      }
    }

    key = key_of(portion)
    packs = left_unmet(carried.get(key) else 0, portion)
    if packs == 0 { _ = unmet.swap_remove(key) } else { unmet[key] = packs }
  }

  unmet
}

// The needs that are left once a top-up has added these packs.
pub fn unmet_after_top_up(before: Needs, added: [Portion]) -> Needs {
  // Each pack lowers its agency's need by one, in the size that was asked for.
  claim every key: NeedKey {
    (result.get(key) else 0) == (before.get(key) else 0) - added_for(added, key)
  }

  var unmet = copy before
  for portion in added {
    key = key_of(portion)
    packs = Packs.of((unmet.get(key) else 0) - portion.total())
      else panic("a line's unmet need is at least what it's short")
    if packs == 0 { _ = unmet.swap_remove(key) } else { unmet[key] = packs }
  }

  unmet
}

// Each agency's unmet packs, over all sizes.
pub fn shortfall_by_agency(needs: Needs) -> Map<Int, Size> {
  claim every agency_id: Int {
    (result.get(agency_id) else 0) == shortfall_of(needs, agency_id)
  }

  var totals = Map<Int, Size>()
  for key, packs in needs { totals.get_or_insert(key.agency_id, 0) += packs }
  totals
}

pub spec fn shortfall_of(needs: Needs, agency_id: Int) -> Int {
  needs.entry_list().sum(need => if need.key.agency_id == agency_id { need.value } else { 0 })
}

pub spec fn added_for(added: [Portion], key: NeedKey) -> Int {
  added.sum(portion => {
    is_theirs = portion.line.agency_id == key.agency_id and portion.line.size == key.size
    if is_theirs { portion.total() } else { 0 }
  })
}

pub spec fn counts_once(counted: Int, carried: Int, requested: Int) -> Bool {
  counted >= carried and counted >= requested and (counted == carried or counted == requested)
}

pub spec fn has_one_portion_per_key(portions: [Portion]) -> Bool {
  every j in 0..portions.size {
    every i in 0..j { key_of(portions[i]) != key_of(portions[j]) }
  }
}
