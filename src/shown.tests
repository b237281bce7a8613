// Helpers that read a settlement and its statements. An amount that a test leaves out is 0.
import json { Json }
import server/scenarios { Reply }
import ./scene { Person, treasurer }

pub data Totals is Json {
  receipts_cents: Int = 0,
  payout_cents: Int = 0,
  recovered_cents: Int = 0,
  commission_cents: Int = 0,
  unused_cents: Int = 0,
  waiting_cents: Int = 0,
  reworked: List<Text> = [],
}

pub data Earned is Json { picture_id: Int, earned_cents: Int }

pub fn earned(picture_id: Int, earned_cents: Int) -> Earned { Earned { picture_id, earned_cents } }

pub data AtMatch is Json {
  match_id: Int = 1,
  earned_cents: Int = 0,
  commission_cents: Int = 0,
  to_pool_cents: Int = 0,
  from_pool_cents: Int = 0,
  correction_cents: Int = 0,
  recovered_cents: Int = 0,
  payout_cents: Int = 0,
  still_owed_cents: Int = 0,
  pictures: List<Earned> = [],
}

pub fn statement(of: Person, month: Str) -> Reply {
  of.api.get("/photographers/{of.id}/statements/{month}")
}

pub fn matches(of: Person, month: Str) -> List<AtMatch> {
  json.decode<List<AtMatch>>(statement(of, month).json_at("matches"))
}

data Paid is Json {
  photographer_id: Int? = none,
  month: Text? = none,
  payout_cents: Int,
  to_pay_cents: Int,
  overpaid_cents: Int,
}

fn Paid.amounts(self) -> (Int, Int, Int) { (@payout_cents, @to_pay_cents, @overpaid_cents) }

// Their payout, what they're to be paid and what they're overpaid. Both lists have to agree.
pub fn paid(to: Person, month: Str) -> (Int, Int, Int) {
  amounts = json.decode<Paid>(statement(to, month).body).amounts()
  for path in ["/settlements/{month}/payouts", "/photographers/{to.id}/statements"] {
    items = json.decode<List<Paid>>(treasurer().get(path).json_at("items"))
    own = items.filter(item => item.photographer_id == to.id or item.month == month)
    expect own.map(item => item.amounts()) == [amounts]
  }

  amounts
}
