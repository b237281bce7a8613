// Clients report where they used pictures, which decides how their fee is divided. Once a month's
// fee has been divided, the database refuses any change to that client's uses in that month,
// unless the month that it was settled in has been reopened.
import error
import json { Json }
import sql { Row }
import time { Date }
import server/db { Page, Tx }
import server/http { Created }
import server/row
import server/verbs { Verbs }
import ./access { Client, User, Viewer }
import ./pictures
import ./time_zones { latest_date }
import ./wire { Added, ClientFilter, Paging }

pub fn add_routes(edit router: http.Router<Text>) {
  // A picture may be used twice in the same way, so only a key tells a retry from a second use.
  router.change("POST /uses", report_use, key: :required)
  router.change("DELETE /uses/:id", withdraw_use)
  router.read("GET /uses", list_uses)
  router.read("GET /weights", list_weights)
}

// A use is stored with its weight, so changing one here leaves earlier reports as they were.
table Kind      | weight: Int {
  front_page    | 20
  back_page     | 12
  inside_page   | 6
  web_article   | 4
  social_post   | 2
  web_thumbnail | 1
}

Kind is Json
Kind is Row

fn list_weights(_: User) -> Map<Text, Int> {
  Map.of(Kind.all, kind => (copy kind.name, kind.weight))
}

data NewUse is Json { picture_id: Int, kind: Kind, used_on: Date }

fn report_use(client: Client, edit tx: Tx, new: NewUse) -> Created<Added> {
  error.check(new.used_on <= latest_date(Clock.now()), "that day hasn't come", code: "future_use")
  pictures.check_known(edit tx, new.picture_id)

  // Where the client is, it may still have been the day before.
  days_early = pictures.match_day(edit tx, new.picture_id).day_number() - new.used_on.day_number()
  error.check(days_early <= 1, "that day is before the picture's match", code: "use_before_match")
  Created(row.required(tx.execute_one<Added>("""
    insert into {access.own_uses(client)} (picture_id, kind, weight, used_on, month)
    values ({new.picture_id}, {new.kind}, {new.kind.weight}, {new.used_on}, {new.used_on.year_month()})
    returning id
    """)))
}

fn withdraw_use(client: Client, edit tx: Tx, id: Int) {
  uses = access.own_uses(client)
  fee_that_needs_it = tx.one<Int>("""
    select fee.id from {uses} used
    join {access.own_fees_to_rework(client)} fee on fee.month = used.month
    where used.id = {id}
      and not exists (select 1 from {uses} other where other.month = fee.month and other.id <> {id})
    """)
  if fee_that_needs_it is not none {
    fail error.conflict("a fee that's divided among pictures has to keep a use", code: "last_use")
  }

  tx.must_change("delete from {uses} where id = {id}")
}

data Use is Json, Row {
  id: Int,
  client_id: Int,
  picture_id: Int,
  kind: Kind,
  weight: Int,
  used_on: Date,
}

fn list_uses(viewer: Viewer, filter: ClientFilter, paging: Paging) -> Page<Use> {
  rows = filter.narrow(access.visible_uses(viewer))
  db.page<Use>(rows, "id", paging.page())
}
