// Inputs that several routes take.
import error
import unicode
import server/owned
import ./sizes { DiaperSize }

pub type Name = Text
  where it.char_count() <= 200 and not unicode.trim(it).is_empty(),
    "must have 1 to 200 characters, and not be blank"

// A list's `after` and `limit`, from the query string.
pub type Paging = owned.Wanted<200>

pub fn require_distinct(listed: [DiaperSize]) {
  if Set.of(listed).size < listed.size {
    fail error.bad_request("List each size once.", code: "repeated_size")
  }
}
