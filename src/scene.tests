// Helpers for the tests that run the real server beside an empty database, on a simulated network
// and clock. A scene begins on 2027-03-01.
import json
import keys { FakeKeys }
import sql
import uuid
import server/db { Schema }
import server/scenarios { Reply, TestClient, as_user }
import server/test_db
import ./access { Role }
import ./credits { ann_at_derby, ann_at_final }
import ./database
import ./database/table_steps
import ./division { Credit }
import ./main

const admin_token: Str = "the admin's token for tests"
const match_day: Str = "2026-09-05"

// The test database accepts any client, so its password is empty.
pub fn fake_keys() -> FakeKeys {
  FakeKeys.with_keys([("DATABASE_URL", "".bytes), ("ADMIN_TOKEN", admin_token.bytes)])
}

pub fn with_server(scene: fn()) { test_db.run(main.main, database.Migrations.steps, scene) }

// Starts the server on a database that has had only the migrations before that one, and has those
// rows.
pub fn with_upgraded_server(from_before: db.Step, inserts: [Sql], scene: fn()) {
  steps = database.Migrations.steps
  at = steps.find_where(step => step.statement() == from_before.statement())
    else panic("it's one of the migrations")
  test_db.run(main.main, steps[..at], autostart: false, inserts: inserts, () => {
    // The migrations take longer, on the simulated network, than a start waits.
    scenarios.start([])
    expect scenarios.becomes_true(1m, () => treasurer().get("/healthz").end is :status(200))
    scene()
  })
}

// Upgrades a database in which a build that couldn't reopen a month settled 2026-09. Ann, account
// 2, earned 50000 by picture 1 at match 1, and repaid 12000. Bob, account 3, is on the team.
pub fn with_old_september(scene: fn()) {
  september: Sql = """
    do $$ begin
      insert into account (name, role)
        values ('ann', 'photographer'), ('bob', 'photographer'), ('post', 'client');
      insert into match (name, played_on) values ('Derby', '2026-09-05');
      insert into assignment values (1, 2), (1, 3);
      insert into picture (match_id, photographer_id, caption) values (1, 2, 'A goal');
      insert into advance (match_id, photographer_id, cents) values (1, 2, 12000);
      insert into picture_use values (default, 4, 1, 'front_page', 20, '2026-09-06', '2026-09');
      set constraints all immediate;
      set constraints all deferred;
      insert into settlement values ('2026-09', 1000, 50000, 33000, 12000, 5000, 0);
      insert into receipt values (default, 4, '2026-09', null, 50000, '2026-09');
      insert into allocation values (1, 1, '2026-09', 1, 2, 20, 50000);
      insert into line values ('2026-09', 1, 2, 50000, 5000, 0, 0, 12000, 33000, 0);
    end $$
    """
  with_upgraded_server(from_before: table_steps.create_entry, [september], scene)
}

pub fn with_token(name: Str, token: Str) -> TestClient {
  as_user(name).with_header("authorization", "Bearer {token}")
}

pub fn treasurer() -> TestClient { with_token("treasurer", admin_token) }

// Returns the id of the row that a request added.
pub fn added(reply: Reply) -> Int {
  expect reply.status() == 201
  reply.int_at("id")
}

pub data Person { id: Int, api: TestClient }

pub fn add_person(name: Str, role: Role) -> Person {
  id = added(
    treasurer().post("/accounts", json.object().put("name", name).put("role", role).finish())
  )
  Person {
    id,
    api: with_token(name, treasurer().post("/accounts/{id}/token", "").text_at("token")),
  }
}

// An editor, and two photographers who are both assigned to the derby. Only Ann covers the final.
pub data Coop { editor: TestClient, ann: Person, bob: Person, derby: Int, final: Int }

pub fn add_coop(played_on: Str = match_day) -> Coop {
  editor = add_person("eve", :editor).api
  (ann, bob) = (add_person("ann", :photographer), add_person("bob", :photographer))
  derby = add_match(editor, "Derby", [ann.id, bob.id], played_on)
  final = add_match(editor, "Final", [ann.id], played_on)
  Coop { editor, ann, bob, derby, final }
}

pub fn add_match(editor: TestClient, name: Str, team: [Int], played_on: Str = match_day) -> Int {
  body = json.object().put("name", name).put("played_on", played_on).finish()
  id = added(editor.post("/matches", body))
  for member in team {
    expect editor.put("/matches/{id}/photographers/{member}", "").status() == 204
  }

  id
}

pub fn picture_json(match_id: Int, photographer_id: Int, caption: Str = "A goal") -> Text {
  json.object()
    .put("match_id", match_id)
    .put("photographer_id", photographer_id)
    .put("caption", caption)
    .finish()
}

pub fn Coop.add_picture(self, match_id: Int, by: Person) -> Int {
  added(@editor.post("/pictures", picture_json(match_id, by.id)))
}

// The cooperative, and one client. A scene adds any others itself, since a race is tried in fewer
// orders if its scene is longer.
pub data Season { coop: Coop, ann: Person, bob: Person, post: Person }

// `pictures` has the credit of each picture, starting with picture 1.
pub fn begin_season(pictures: [Credit] = [ann_at_derby, ann_at_derby, ann_at_final]) -> Season {
  coop = add_coop()
  for credit in pictures {
    _ = added(coop.editor.post("/pictures", picture_json(credit.match_id, credit.photographer_id)))
  }

  Season { ann: coop.ann, bob: coop.bob, coop, post: add_person("post", :client) }
}

// Each member is a photographer's id and their shares.
pub fn Coop.set_pool(self, match_id: Int, members: [(Int, Int)]) -> Reply {
  listed = members.map(
    ((id, shares)) => json.object().put("photographer_id", id).put("shares", shares).finish()
  )
  @editor.put("/matches/{match_id}/pool", `{"members":[` + listed.join(",") + "]}")
}

pub fn with_new_key(client: TestClient) -> TestClient {
  client.with_header("idempotency-key", "{uuid.v4(Random.bytes(16))}")
}

pub fn advance_json(match_id: Int, photographer_id: Int, cents: Int) -> Text {
  json.object()
    .put("match_id", match_id)
    .put("photographer_id", photographer_id)
    .put("cents", cents)
    .finish()
}

pub fn advance(match_id: Int, to: Person, cents: Int) -> Reply {
  with_new_key(treasurer()).post("/advances", advance_json(match_id, to.id, cents))
}

fn receipt_json(client: Person, month: Str, cents: Int) -> json.Writer {
  json.object().put("client_id", client.id).put("month", month).put("cents", cents)
}

pub fn pay_fee(client: Person, month: Str, cents: Int) -> Reply {
  treasurer().post("/fees", receipt_json(client, month, cents).finish())
}

pub fn buy(client: Person, picture_id: Int, month: Str, cents: Int) -> Reply {
  body = receipt_json(client, month, cents).put("picture_id", picture_id).finish()
  with_new_key(treasurer()).post("/sales", body)
}

pub fn report(client: Person, picture_id: Int, kind: Str, used_on: Str = "2027-01-10") -> Reply {
  body = json.object().put("picture_id", picture_id).put("kind", kind).put("used_on", used_on)
  with_new_key(client.api).post("/uses", body.finish())
}

pub fn settle(month: Str, commission_basis_points: Int = 0, unused_fees: [Int] = []) -> Reply {
  var body =
    json.object().put("month", month).put("commission_basis_points", commission_basis_points)
  if not unused_fees.is_empty() { body = body.put("unused_fees", unused_fees) }
  treasurer().post("/settlements", body.finish())
}

pub fn reopen(month: Str) -> Reply { treasurer().post("/settlements/{month}/reopen", "") }
