// What each agency asks for in a month: at most one line for each size.
import json { Json }
import sql { Row }
import time { YearMonth }
import server/db { Page, Tx }
import server/http { SignedIn }
import server/repeats
import server/verbs { Verbs }
import ./access { AgencyPath, AtAgency, Credential, Warehouse }
import ./allocation { Substitute }
import ./inputs { Paging }
import ./months
import ./planning
import ./request_lines
import ./revisions
import ./sharing { Packs }
import ./sizes { DiaperSize }

pub fn add_routes(edit router: http.Router<Credential>) {
  router.query("GET /months/:month/requests", list_requests)
  router.query("GET /months/:month/agencies/:agency_id/request", show_request)

  // As on other routes, a caller who will be refused isn't left to send a long body first.
  router.writes(replace_route, replace_once, before_body: call => db.snapshot(tx => {
    _ = AtAgency.admit(call.verified(), call.inputs<AgencyPath>(), edit tx)
  }))
}

// `router.change` would take every caller's Idempotency-Key or nobody's, so this route has its
// steps written out.
data Replacement { month: YearMonth, request: MonthlyRequest }

const replace_route = http.plan<http.Writes, Credential, SignedIn<Credential>>(
  "PUT /months/:month/agencies/:agency_id/request",
  AtAgency.checks,
  http.taken_by<Replacement>,
  for_caller: http.taken_by<AgencyPath>,
)

fn replace_once(call: http.Call<SignedIn<Credential>>) -> http.Response {
  // Nothing would limit how many keys an agency stored.
  use: repeats.Use = if access.is_director(call.by) { :optional } else { :ignored }
  verbs.change_once<http.Router<Credential>, AtAgency, Replacement, MonthlyRequest>(
    call,
    repeats.key_sent(call, use),
    use,
    (caller, tx) => {
      Replacement { month, request } = call.inputs<Replacement>()
      replace_request(caller, edit tx, month, request)
    },
  )
}

// A line as the API takes and shows it, under its agency's path.
data ApiLine is Row {
  size: DiaperSize,
  packs: Packs,
  substitute: Substitute = :neither,
  // The need that was carried over in this size has gone, so `packs` is all that's needed now. If
  // it's left out, it's saved as false.
  withdraws_carried: Bool? = none,
}

ApiLine is Json { null_is_none = false }

fn ApiLine.of_agency(self, agency_id: Int) -> planning.RequestLine {
  ApiLine { size, packs, substitute, withdraws_carried } = self
  planning.RequestLine { agency_id, size, packs, substitute, withdraws_carried }
}

data MonthlyRequest is Json { lines: List<ApiLine> }

data AgencyLine is Json, Row {
  agency_id: Int,
  size: DiaperSize,
  packs: Packs,
  substitute: Substitute,
  withdraws_carried: Bool,
}

fn list_requests(
  caller: Warehouse,
  edit tx: Tx,
  month: YearMonth,
  paging: Paging,
) -> Page<AgencyLine> {
  months.require_known(edit tx, month)
  lines = access.all_request_lines_to_read(caller).where("month = {month}")
  tx.page<AgencyLine>(lines, "agency_id, size", paging.page())
}

fn show_request(caller: AtAgency, edit tx: Tx, month: YearMonth) -> MonthlyRequest {
  months.require_known(edit tx, month)
  lines = access.agency_request_lines_to_read(caller)
  MonthlyRequest {
    lines: tx.all<ApiLine>("select * from {lines} where month = {month} order by size"),
  }
}

fn replace_request(
  caller: AtAgency,
  edit tx: Tx,
  month: YearMonth,
  request: MonthlyRequest,
) -> MonthlyRequest {
  caller.require_agency_or_director()
  inputs.require_distinct(request.lines.map(line => line.size))
  lines = request.lines.map(line => line.of_agency(caller.agency_id))
  status = months.status_of(edit tx, month)
  if status is :allocated and caller.is_director() {
    revisions.revise(edit tx, caller, month, lines)
  } else {
    status.must_be(:open)
    request_lines.save(edit tx, caller, month, lines)
  }

  show_request(caller, edit tx, month)
}
