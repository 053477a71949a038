// The rules for what several routes read from a request.
import json
import server/http
import server/owned

// A list's `after` and `limit`.
pub type Paging = owned.Wanted<100>

// A post house's name, a series or an episode's title.
pub type Name = Text where not it.is_blank() and it.char_count() <= 200

// A record's reader takes -23.0 for the integer -23. But whoever wrote that meant -23.0 LUFS, which
// is -230 tenths, so this fails with 400 if a level has a decimal point.
pub fn refuse_decimal_levels(body: http.Later<json.Doc>) {
  sent = body.read()
  for member in sent.root().entries() {
    if member.name.ends_with("_tenths") { _ = member.value.int() }
  }
}
