// Helpers that read lists, settlements and statements. An amount that a test leaves out is 0.
import json { Json }
import server/scenarios { Reply, TestClient }
import ./scene { Person, treasurer }

// The items on one page of a list.
pub fn listed<T: Json + Owned>(viewer: TestClient, path: Str) -> List<T> {
  json.decode<List<T>>(viewer.get(path).json_at("items"))
}

data Item is Json { id: Int }

pub fn listed_ids(viewer: TestClient, path: Str) -> List<Int> {
  listed<Item>(viewer, path).map(item => item.id)
}

pub data Totals is Json {
  receipts_cents: Int = 0,
  payout_cents: Int = 0,
  recovered_cents: Int = 0,
  commission_cents: Int = 0,
  unused_cents: Int = 0,
  waiting_cents: Int = 0,
  reworked: List<Text> = [],
}

// Reads the reply to a settlement, which has to have been saved.
pub fn totals(settled: Reply) -> Totals {
  expect settled.status() == 201 and settled.json_at("reopened") == "false"
  json.decode<Totals>(settled.body)
}

// Each photographer's id, what was recovered from them, and their payout.
pub fn payouts(month: Str) -> List<(Int, Int, Int)> {
  page = treasurer().get("/settlements/{month}/payouts")
  List.filled_by(page.int_at("items.size"), at => {
    (
      page.int_at("items.{at}.photographer_id"),
      page.int_at("items.{at}.recovered_cents"),
      page.int_at("items.{at}.payout_cents"),
    )
  })
}

pub data Earned is Json { picture_id: Int, earned_cents: Int }

pub fn earned(picture_id: Int, earned_cents: Int) -> Earned { Earned { picture_id, earned_cents } }

pub data AtMatch is Json {
  match_id: Int = 1,
  earned_cents: Int = 0,
  commission_cents: Int = 0,
  to_pool_cents: Int = 0,
  from_pool_cents: Int = 0,
  correction_cents: Int = 0,
  recovered_cents: Int = 0,
  payout_cents: Int = 0,
  still_owed_cents: Int = 0,
  pictures: List<Earned> = [],
}

pub fn statement(of: Person, month: Str) -> Reply {
  of.api.get("/photographers/{of.id}/statements/{month}")
}

pub fn matches(of: Person, month: Str) -> List<AtMatch> {
  json.decode<List<AtMatch>>(statement(of, month).json_at("matches"))
}

data Paid is Json {
  photographer_id: Int? = none,
  month: Text? = none,
  payout_cents: Int,
  to_pay_cents: Int,
  overpaid_cents: Int,
}

fn Paid.amounts(self) -> (Int, Int, Int) { (@payout_cents, @to_pay_cents, @overpaid_cents) }

// Their payout, what they're to be paid and what they're overpaid. Both lists have to agree.
pub fn paid(to: Person, month: Str) -> (Int, Int, Int) {
  amounts = json.decode<Paid>(statement(to, month).body).amounts()
  for path in ["/settlements/{month}/payouts", "/photographers/{to.id}/statements"] {
    items = listed<Paid>(treasurer(), path)
    own = items.filter(item => item.photographer_id == to.id or item.month == month)
    expect own.map(item => item.amounts()) == [amounts]
  }

  amounts
}
