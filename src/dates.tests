// A use or a sale whose date can't be right is refused.
import json
import keys
import sql
import time { Date }
import server/scenarios { Reply, wait }
import ./database/table_steps
import ./scene { Season, added, begin_season, buy, pay_fee, report, settle, with_server }
import ./shown { paid }

with scenarios, Keys, keys.KeyChecks = scene.fake_keys()

// Returns "saved", or the code of a 400.
fn verdict(reply: Reply) -> Text {
  if reply.status() == 201 { return "saved" }
  expect reply.status() == 400
  reply.text_at("code")
}

fn redate(season: Season, match_id: Int, played_on: Str) {
  body = json.object().put("name", "Replay").put("played_on", played_on).finish()
  expect season.coop.editor.put("/matches/{match_id}", body).status() == 204
}

test "a use can be a day before its match but no more, and stands if the match is moved" {
  with_server(() => {
    season = begin_season()
    for day in ["0001-01-01", "2025-09-06", "2026-09-03"] {
      expect verdict(report(season.post, 1, "front_page", day)) == "use_before_match"
    }

    keyed = scene.with_new_key(season.post.api)
    use = `{"picture_id":1,"kind":"front_page","used_on":"2026-09-04"}`
    id = added(keyed.post("/uses", use))
    redate(season, 1, each("2026-09-20", "9999-12-31"))
    _ = added(pay_fee(season.post, "2026-09", 50_000))
    expect settle("2026-09", 1000).status() == 201
    expect paid(season.ann, "2026-09") == (45_000, 45_000, 0)

    // The fee has been divided, but the date is what a new report is refused for.
    expect verdict(report(season.post, 1, "front_page", "2026-09-04")) == "use_before_match"
    expect added(keyed.post("/uses", use)) == id
  })
}

test "a sale's month has to have begun somewhere, but a fee's needn't have" {
  with_server(() => {
    post = begin_season().post
    expect verdict(buy(post, 1, "2062-09", 100)) == "future_month"
    expect verdict(buy(post, 1, "2027-03", 100)) == "saved"
    expect verdict(pay_fee(post, "2062-09", 100)) == "saved"

    scenarios.move_clock(24h * 30 + 59m)
    expect verdict(buy(post, 1, "2027-04", 100)) == "future_month"
    wait(1m)  // It's now past 10:00 on March 31 in UTC, and April in Kiribati.
    expect verdict(buy(post, 1, "2027-04", 100)) == "saved"
  })
}

test "a use and a sale that an older build took with impossible dates stand" {
  mistyped: Sql = """
    do $$ begin
      insert into account (name, role) values ('ann', 'photographer'), ('post', 'client');
      insert into match (name, played_on) values ('Derby', '2026-09-05');
      insert into assignment values (1, 2);
      insert into picture (match_id, photographer_id, caption) values (1, 2, 'A goal');
      insert into picture_use values (default, 3, 1, 'front_page', 20, '2025-09-06', '2025-09');
      insert into receipt values (default, 3, '2025-09', null, 500), (default, 3, '2062-09', 1, 70);
    end $$
    """
  scene.with_upgraded_server(from_before: table_steps.create_entry, [mistyped], () => {
    editor = scene.add_person("eve", :editor).api
    expect editor.put("/pictures/1", scene.picture_json(1, 2, "A save")).status() == 204
    expect settle("2026-09").int_at("payout_cents") == 500
    expect scene.treasurer().get("/receipts?month=2062-09").int_at("items.0.cents") == 70
  })
}

// ## Generated dates

// Some days from 1 March, when a scene begins, in a year that may be mistyped. That spans the end
// of February, with its leap day and without.
type Year = Int where 2024 <= it <= 2028
type Offset = Int where -2 <= it <= 2
data Day { year: Year, offset: Offset }

fn Day.date(self) -> Date {
  (Date.of(@year, 3, 1) else never).plus_days(@offset) else never
}

// The picture is moved to a match, whose date is corrected, and then it's used and sold.
data Round { is_derby: Bool, played_on: Day, used_after: Offset, typed: Day }

fn todays_dates() -> List<Date> {
  List.filled_by(27, zone => time.date(Clock.now() + 1h * (zone - 12)))
}

test "a use or a sale is saved just if its date is possible" (rounds: [Round; 6]) {
  set_time_limit(120s)
  with_server(() => {
    season = begin_season()
    for round in rounds {
      (match_id, played_on) = (if round.is_derby { 1 } else { 2 }, round.played_on.date())
      moved = season.coop.editor.put("/pictures/1", scene.picture_json(match_id, season.ann.id))
      expect moved.status() == 204
      redate(season, match_id, "{played_on}")

      for day in [round.typed.date(), played_on.plus_days(round.used_after) else never] {
        has_come = todays_dates().any(today => day <= today)
        is_early = day < played_on and day.plus_days(1) != played_on
        expect verdict(report(season.post, 1, "front_page", "{day}"))
          == if not has_come {
            "future_use"
          } else if is_early {
            "use_before_match"
          } else {
            "saved"
          }

        has_begun = todays_dates().any(today => day.with_day(1) <= today)
        expect verdict(buy(season.post, 1, "{day.year_month()}", 100))
          == if has_begun { "saved" } else { "future_month" }
      }
    }
  })
}
