// Sends one of each write, and then sends them all again under the same keys.
import keys
import server/scenarios { TestClient }
import server/test_db
import ./scene { advance_json, picture_json, treasurer, with_new_key, with_server }

with scenarios, Keys, keys.KeyChecks = scene.fake_keys()

// Ann is account 3, Bob is 4 and the Post is 5.
fn writes(editor: TestClient, post: TestClient) -> List<(TestClient, Text, Text, Text)> {
  pool = `{"members":[{"photographer_id":3,"shares":1},{"photographer_id":4,"shares":1}]}`
  sale = `{"client_id":5,"month":"2027-01","picture_id":1,"cents":700}`
  [
    (treasurer(), "POST", "/accounts", `{"name":"Cy","role":"photographer"}`),
    (treasurer(), "DELETE", "/accounts/3/token", ""),
    (treasurer(), "POST", "/accounts/3/token", ""),
    (editor, "POST", "/matches", `{"name":"Cup","played_on":"2027-01-09"}`),
    (editor, "PUT", "/matches/3", `{"name":"Replay","played_on":"2027-01-16"}`),
    (editor, "PUT", "/matches/3", `{"name":"Replay","played_on":"2027-01-17"}`),
    (editor, "PUT", "/matches/3/photographers/3", ""),
    (editor, "DELETE", "/matches/3/photographers/3", ""),
    (editor, "PUT", "/matches/1/pool", pool),
    (editor, "DELETE", "/matches/1/pool", ""),
    (editor, "POST", "/pictures", picture_json(1, 4)),
    (editor, "PUT", "/pictures/2", picture_json(1, 4)),
    (editor, "PUT", "/pictures/2", picture_json(2, 3)),
    (editor, "DELETE", "/pictures/2", ""),
    (post, "POST", "/uses", `{"picture_id":1,"kind":"front_page","used_on":"2027-01-10"}`),
    (post, "DELETE", "/uses/1", ""),
    (treasurer(), "POST", "/fees", `{"client_id":5,"month":"2027-01","cents":900}`),
    (treasurer(), "POST", "/sales", sale),
    (treasurer(), "DELETE", "/receipts/1", ""),
    (treasurer(), "POST", "/advances", advance_json(1, 3, 500)),
    (treasurer(), "POST", "/settlements", `{"month":"2026-12","commission_basis_points":0}`),
    (treasurer(), "POST", "/settlements/2026-12/reopen", ""),
    (treasurer(), "POST", "/settlements", `{"month":"2027-01","commission_basis_points":0}`),
    (treasurer(), "DELETE", "/advances/1", ""),
  ]
}

// Every row of every table, apart from the library's own.
fn all_rows() -> List<List<Text?>> {
  test_db.rows("""
    select tablename::text,
      query_to_xml(format('select t::text from %I t order by 1', tablename), true, true, '')::text
    from pg_tables where schemaname = 'public' and tablename !~ '^(st_|acted_once)' order by 1
    """)
}

test "repeating a saved write under its key, within a day, changes nothing" {
  with_server(() => {
    season = scene.begin_season()
    sent = writes(season.coop.editor, season.post.api).map(((caller, method, path, body)) => {
      keyed = with_new_key(caller)
      first = keyed.call(method, path, body)
      expect first.status() is 201 | 204
      (keyed, copy method, copy path, copy body, first)
    })

    saved = all_rows()
    scenarios.move_clock(23h + 59m)
    for (keyed, method, path, body, first) in sent {
      again = keyed.call(method, path, body)
      expect all_rows() == saved
      if first.body.contains(`"token"`) {
        expect again.status() == 409 and again.text_at("code") == "already_done"
      } else {
        expect again.status() == first.status() and again.body == first.body
      }
    }
  })
}

test "a used key refuses a different report before its date is looked at, and a key is needed" {
  with_server(() => {
    post = scene.begin_season().post
    keyed = with_new_key(post.api)
    use = `{"picture_id":1,"kind":"front_page","used_on":"2026-09-06"}`
    expect keyed.post("/uses", use).status() == 201
    for other in [use.replace(`"picture_id":1`, `"picture_id":2`), use.replace("2026", "2025")] {
      refused = keyed.post("/uses", other)
      expect refused.status() == 409 and refused.text_at("code") == "key_reused"
    }

    sale = `{"client_id":5,"month":"2026-09","picture_id":1,"cents":700}`
    expect post.api.post("/uses", use).status() == 400
    expect treasurer().post("/sales", sale).status() == 400
    expect treasurer().get("/uses").int_at("items.size") == 1
    expect treasurer().get("/receipts").int_at("items.size") == 0
    expect with_new_key(treasurer()).post("/sales", sale).status() == 201
  })
}
