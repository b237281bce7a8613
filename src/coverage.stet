// The treasurer sees which fixtures have repaid their coverage.
import json { Json }
import sql { Row }
import time { Date }
import server/db { Page }
import server/http
import server/verbs { Verbs }
import ./access { Treasurer }
import ./wire { Paging }

pub fn add_routes(edit router: http.Router<Text>) { router.read("GET /coverage", list_coverage) }

// A match may earn more than its advances and still be owing, if a teammate earned it.
type Status = repaid | owing | no_advance
Status is Json
Status is Row

data Coverage is Json, Row {
  match_id: Int,
  name: Text,
  played_on: Date,
  status: Status,
  earned_cents: Int,
  advanced_cents: Int,
  recovered_cents: Int,
  still_owed_cents: Int,
}

data Filter is http.Query { status: Status? = none }

// What was recovered beyond a photographer's advances is theirs again, so it isn't counted.
fn list_coverage(treasurer: Treasurer, filter: Filter, paging: Paging) -> Page<Coverage> {
  var rows: sql.Rows<Coverage> = """
    select match.id as match_id, match.name, match.played_on,
      case when advanced_cents = 0 then 'no_advance'
        when recovered_cents = advanced_cents then 'repaid' else 'owing' end as status,
      earned_cents, advanced_cents, recovered_cents,
      advanced_cents - recovered_cents as still_owed_cents
    from {access.matches()},
      lateral (
        select coalesce(sum(advance.cents), 0)::bigint as advanced_cents
        from {access.all_advances(treasurer)} where advance.match_id = match.id
      ) advanced,
      lateral (
        select coalesce(sum(own.earned), 0)::bigint as earned_cents,
          coalesce(sum(own.recovered), 0)::bigint as recovered_cents
        from (
          select sum(line.earned_cents) as earned, least(sum(line.recovered_cents), (
              select coalesce(sum(advance.cents), 0) from {access.all_advances(treasurer)}
              where advance.match_id = match.id and advance.photographer_id = line.photographer_id
            )) as recovered
          from {access.all_lines(treasurer)} where line.match_id = match.id
          group by line.photographer_id
        ) own
      ) settled
    """
  if filter.status is some(status) { rows = rows.where("status = {status}") }
  db.page<Coverage>(rows, "match_id", paging.page())
}
