// Works out what the treasurer transfers to each photographer. Nobody sends money back, so an
// overpayment is withheld from their later payouts, for any match.
import sql { Row }
import ./money { Cents }
import ./paying { Line }

// `overpaid_cents` is what's still to be withheld afterwards.
pub data Transfer is Row { photographer_id: Int, to_pay_cents: Cents, overpaid_cents: Cents }

// `overpaid` has the latest `overpaid_cents` of each photographer who has any.
pub fn withhold(lines: [Line], overpaid: Map<Int, Cents>) -> List<Transfer> {
  // Everyone with a line has one transfer.
  claim every line in lines {
    any transfer in result { transfer.photographer_id == photographer_of(line) }
  }

  claim result.all_distinct(transfer => transfer.photographer_id)

  // An overpayment is withheld once, and at the first chance.
  claim every transfer in result {
    transfer.to_pay_cents - transfer.overpaid_cents
        == payout_to(lines, transfer.photographer_id)
          - (overpaid.get(transfer.photographer_id) else 0)
      and (transfer.to_pay_cents == 0 or transfer.overpaid_cents == 0)
  }

  // Nobody is sent more than their own payout.
  claim every transfer in result {
    transfer.to_pay_cents <= max(payout_to(lines, transfer.photographer_id), 0)
  }

  lines.group_by(photographer_of).entry_list().map(own => {
    due = own.value.sum(line => line.payout_cents) - (overpaid.get(own.key) else 0)
    Transfer { photographer_id: own.key, to_pay_cents: max(due, 0), overpaid_cents: max(-due, 0) }
  })
}

fn photographer_of(line: Line) -> Int { line.entry.credit.photographer_id }

spec fn payout_to(lines: [Line], photographer_id: Int) -> Int {
  lines.sum(line => {
    if line.entry.credit.photographer_id == photographer_id { line.payout_cents } else { 0 }
  })
}
