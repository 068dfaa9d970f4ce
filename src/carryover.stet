// Works out the unmet need that one month passes to the next.
import ./allocation { Award }
import ./sharing { Packs }
import ./sizes { DiaperSize }

pub data NeedKey { agency_id: Int, size: DiaperSize }

// The packs that each agency still lacks, in each size. A need that's met has no entry.
pub type Needs = Map<NeedKey, Packs>

pub fn key_of(award: Award) -> NeedKey {
  NeedKey { agency_id: award.line.agency_id, size: award.line.size }
}

// A request is taken to include the need that was carried over, so the two aren't added.
fn left_unmet(carried: Packs, award: Award) -> Packs {
  require award.total() <= award.line.packs

  max(carried, award.line.packs) - award.total()
}

pub fn unmet_after(carried: Needs, awards: [Award]) -> Needs {
  // What was given and what's still unmet cover both the old need and the request, and add up to
  // just one of them.
  claim if has_one_award_per_key(awards) {
    every award in awards {
      counts_once(
        award.total() + (result.get(key_of(award)) else 0),
        carried.get(key_of(award)) else 0,
        award.line.packs,
      )
    }
  }

  // A need that isn't requested again neither grows nor is forgotten.
  claim every key: NeedKey {
    if not awards.any(award => key_of(award) == key) { result.get(key) == carried.get(key) }
  }

  var unmet = copy carried
  for at, award in awards {
    invariant if has_one_award_per_key(awards) {
      every done in awards[..at] {
        counts_once(
          done.total() + (unmet.get(key_of(done)) else 0),
          carried.get(key_of(done)) else 0,
          done.line.packs,
        )
      }
    }

    key = key_of(award)
    packs = left_unmet(carried.get(key) else 0, award)
    if packs == 0 { _ = unmet.swap_remove(key) } else { unmet[key] = packs }
  }

  unmet
}

// The needs that are left once a top-up has added these packs.
pub fn unmet_after_top_up(before: Needs, added: [Award]) -> Needs {
  // Each pack lowers its agency's need by one, in the size that was asked for.
  claim every key: NeedKey {
    (result.get(key) else 0) == (before.get(key) else 0) - added_for(added, key)
  }

  var unmet = copy before
  for award in added {
    key = key_of(award)
    packs = Packs.of((unmet.get(key) else 0) - award.total())
      else panic("a line's unmet need is at least what it's short")
    if packs == 0 { _ = unmet.swap_remove(key) } else { unmet[key] = packs }
  }

  unmet
}

// Each agency's unmet packs, over all sizes.
pub fn shortfall_by_agency(needs: Needs) -> Map<Int, Size> {
  claim every agency_id: Int {
    (result.get(agency_id) else 0) == shortfall_of(needs, agency_id)
  }

  var totals = Map<Int, Size>()
  for key, packs in needs { totals.get_or_insert(key.agency_id, 0) += packs }
  totals
}

pub spec fn shortfall_of(needs: Needs, agency_id: Int) -> Int {
  needs.entry_list().sum(need => if need.key.agency_id == agency_id { need.value } else { 0 })
}

pub spec fn added_for(added: [Award], key: NeedKey) -> Int {
  added.sum(award => {
    is_theirs = award.line.agency_id == key.agency_id and award.line.size == key.size
    if is_theirs { award.total() } else { 0 }
  })
}

pub spec fn counts_once(counted: Int, carried: Int, requested: Int) -> Bool {
  counted >= carried and counted >= requested and (counted == carried or counted == requested)
}

pub spec fn has_one_award_per_key(awards: [Award]) -> Bool {
  every j in 0..awards.size {
    every i in 0..j { key_of(awards[i]) != key_of(awards[j]) }
  }
}
