// A director changes an agency's request after the allocation. Its awards and its unmet need follow
// at once, and no packs move.
import error
import time { YearMonth }
import server/db { Tx }
import ./access { AtAgency }
import ./awards
import ./months
import ./needs
import ./planning { RequestLine, Refusal }
import ./request_lines

pub fn revise(edit tx: Tx, caller: AtAgency, month: YearMonth, lines: [RequestLine]) {
  caller.require_director()
  earlier = request_lines.of_agency(edit tx, caller, month)
  held = awards.held_by(edit tx, caller, month)
  with_losses = awards.sizes_with_losses(edit tx, caller, month)
  carried = needs.carried_into(edit tx, caller, month)

  revision = planning.plan_revision(lines, earlier, held, with_losses, carried) catch refusal {
    fail as_conflict(refusal)
  }

  request_lines.save(edit tx, caller, month, lines)
  awards.follow_request(edit tx, caller, month, revision.held.map(portion => portion.line))
  needs.save_for_agency(edit tx, caller, month, revision.unmet)
  months.check_needs(edit tx, access.all_months_to_write_at_agency(caller), month)
}

fn as_conflict(refusal: Refusal) -> error.Error {
  match refusal {
    :has_withdrawal(size) => error.conflict(
      "Their need for {size} is withdrawn, so list it with withdraws_carried true or false.",
      code: "has_withdrawal",
    )
    :already_held(size) => error.conflict(
      "Their line for {size} already holds more packs than this asks for.",
      code: "already_held",
    )
    :has_losses(size) => error.conflict(
      "Their line for {size} has lost packs, so list it, even for 0 packs.",
      code: "has_losses",
    )
  }
}
