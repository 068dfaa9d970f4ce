// Inputs that several routes take.
import error
import json { Json }
import unicode
import server/http { Input }
import server/owned
import ./sizes { DiaperSize }

pub type Name = Text
  where it.char_count() <= 200 and not unicode.trim(it).is_empty(),
    "must have 1 to 200 characters, and not be blank"

// A list's `after` and `limit`, from the query string.
pub type Paging = owned.Wanted<200>

// A JSON body that may be left out, and is then read as `{}`.
pub type OptionalBody<T> { pub readonly fields: T }

pub OptionalBody<T: Json + Owned + Input> is Input {
  source = :body

  fn read(request: http.Request, name: Str) -> OptionalBody<T> {
    body = request.any_sent().body()
    filled = if body.is_empty() { request.with_body(`{}`) } else { request }
    OptionalBody { fields: filled.any_sent().read<T>(name) }
  }
}

pub data Empty is Json {}

// A change that has no fields takes this. Otherwise its body would go unread, whatever that said.
pub type NoFields = OptionalBody<Empty>

pub fn require_distinct(listed: [DiaperSize]) {
  if Set.of(listed).size < listed.size {
    fail error.bad_request("List each size once.", code: "repeated_size")
  }
}
