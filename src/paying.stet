// Turns each photographer's part of a match into a payout. It repays their own advances for that
// match first.
import sql { Row }
import ./division { Credit }
import ./money { Cents }
import ./sharing { Entry }

// `owed` is what's still to be recovered of a photographer's advances for a match.
pub data Standing is Row { owed: Cents }

// How a photographer's earnings at one match became their payout.
pub data Line is Row {
  entry: Entry,
  recovered_cents: Int,
  payout_cents: Int,
  still_owed_cents: Int,
}

// The money that a line accounts for, whoever ends up with it.
pub spec fn Line.total(self) -> Int { @payout_cents + @recovered_cents + @entry.commission_cents }

// `standings` has to have each entry's photographer at its match.
pub fn draw_up(entries: [Entry], standings: Map<Credit, Standing>) -> List<Line> {
  claim result.sum(line => line.total()) == entries.sum(entry => entry.total())
  claim result.size == entries.size
  claim every at, line in result {
    line.entry == entries[at]
      and standings.get(line.entry.credit) is some(standing)
      and line.is_right_for(standing)
  }

  entries.map(entry => {
    line_for(entry, standings.get(entry.credit) else panic("everyone's standing was loaded"))
  })
}

spec fn Line.is_right_for(self, standing: Standing) -> Bool {
  due = @entry.total() - @entry.commission_cents
  @recovered_cents == min(due, standing.owed)
    and @payout_cents == due - @recovered_cents
    and @still_owed_cents == standing.owed - @recovered_cents
}

fn line_for(entry: Entry, standing: Standing) -> Line {
  // Nobody repays more than they owe, or is paid while they still owe.
  claim result.recovered_cents <= standing.owed
  claim result.payout_cents == 0 or result.recovered_cents == standing.owed

  due = entry.part_cents()
  recovered = min(due, standing.owed)
  Line {
    entry,
    recovered_cents: recovered,
    payout_cents: due - recovered,
    still_owed_cents: standing.owed - recovered,
  }
}
