// A director releases an agency that won't come again this month, so that others can have its
// packs.
import time { YearMonth }
import server/db { Tx }
import server/http
import server/verbs { Verbs }
import ./access { AtAgency }
import ./months
import ./reservations { Receipt }

pub fn add_routes(edit router: http.Router<access.Credential>) {
  router.change("POST /months/:month/agencies/:agency_id/release", release)
}

// It can be repeated, since voiding a pickup makes packs wait again.
fn release(caller: AtAgency, edit tx: Tx, month: YearMonth) -> Receipt {
  releases = access.releases_to_change(caller)
  months.require_status(edit tx, month, :allocated)

  tx.execute("""
    insert into {releases} (month, agency_id) values ({month}, {caller.agency_id})
    on conflict (month, agency_id) do nothing
    """)
  tx.execute("""
    update {access.all_reservations(caller.as_warehouse())} set returned = returned + waiting
    where month = {month} and agency_id = {caller.agency_id} and waiting > 0
    """)
  reservations.receipt(edit tx, caller, month)
}

pub fn is_released(edit tx: Tx, caller: AtAgency, month: YearMonth) -> Bool {
  tx.one<Int>("select agency_id from {access.releases(caller)} where month = {month}") is not none
}
