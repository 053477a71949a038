// The versions of the broadcaster's loudness spec. A version never changes once it's published, so
// neither does whether a report passes.
import error
import json { Json }
import unicode
import server/db { Page, Tx }
import server/http { Created, Request }
import server/verbs { Verbs }
import ./access { Administrator, LoudnessSpec, Viewer }
import ./inputs { Paging }
import ./loudness { Level, Limits, Spread }

pub fn add_routes(edit router: http.Router<Text>) {
  router.change("POST /specs", publish)
  router.read("GET /specs", list_specs)
}

type Version = Text where not it.is_blank() and it.char_count() <= 64 and it == unicode.trim(it)

data NewSpec is Json {
  version: Version,
  target_tenths: Level,
  tolerance_tenths: Spread,
  ceiling_tenths: Level,
}

fn publish(
  admin: Administrator,
  edit tx: Tx,
  new: NewSpec,
  body: http.Later<json.Doc>,
) -> Created<LoudnessSpec> {
  inputs.refuse_decimal_levels(body)
  Created(
    tx.execute_one<LoudnessSpec>("""
      insert into {admin.specs()} (version, target_tenths, tolerance_tenths, ceiling_tenths)
      values ({new.version}, {new.target_tenths}, {new.tolerance_tenths}, {new.ceiling_tenths})
      on conflict (version) do nothing returning *
      """)
      else fail error.conflict(code: "taken")
  )
}

fn list_specs(viewer: Viewer, request: Request, paging: Paging) -> Page<LoudnessSpec> {
  viewer.while_signed_in(request, () => {
    db.page<LoudnessSpec>(access.specs(), "version", paging.page())
  })
}

// A version and its limits. Only `find` makes one, so no route can make up limits, or pair them
// with another version.
pub check Published { pub readonly version: Text, pub readonly limits: Limits }

pub fn find(edit tx: Tx, version: Str) -> Published? {
  limits = try tx.one<Limits>("select * from {access.specs()} spec where version = {version}")
  Published { version, limits }
}
