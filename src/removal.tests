// An editor removes a picture that was recorded by mistake.
import keys
import tasks
import server/scenarios { Reply, TestClient, anonymous, kill, start, wait }
import ./credits { ann_at_derby, bob_at_derby }
import ./races { race }
import ./scene {
  Coop, Person, Season, add_person, added, begin_season, buy, pay_fee, picture_json, reopen, report,
  settle, treasurer, with_server,
}
import ./shown { listed_ids, paid, payouts, statement }

with scenarios, Keys, keys.KeyChecks = scene.fake_keys()

// Pictures 1 and 2 are Ann's and picture 3 is Bob's, all at match 1.
fn cover_derby() -> Season { begin_season([ann_at_derby, ann_at_derby, bob_at_derby]) }

fn remove(coop: Coop, id: Int) -> Int { coop.editor.delete("/pictures/{id}").status() }

fn assignment(of: Person) -> Text { "/matches/1/photographers/{of.id}" }

fn is_unknown(reply: Reply) -> Bool {
  reply.status() == 400 and reply.text_at("code") == "unknown_picture"
}

test "a removed duplicate is in nobody's list, and can't be shown or removed again" {
  with_server(() => {
    Season { coop, ann, post, .. } = cover_derby()
    expect remove(coop, 2) == 204
    if each(false, true) {
      expect coop.editor.put("/pictures/2", picture_json(1, ann.id, "A save")).status() == 204
    }

    for viewer in [coop.editor, treasurer(), ann.api, post.api] {
      expect listed_ids(viewer, "/pictures") == [1, 3]
        and listed_ids(viewer, "/pictures?match_id=1") == [1, 3]
      expect listed_ids(viewer, "/pictures?photographer_id={ann.id}") == [1]
      expect viewer.get("/pictures/2").status() == 404
    }

    expect remove(coop, 2) == 404
  })
}

test "a removed picture's credit can be corrected, and a rework moves its money" {
  with_server(() => {
    Season { coop, ann, bob, post } = begin_season()
    _ = added(buy(post, 1, "2026-09", 50_000))
    expect settle("2026-09", 1000).status() == 201 and remove(coop, 1) == 204
    refused = coop.editor.put("/pictures/1", picture_json(2, bob.id))
    expect refused.status() == 400 and refused.text_at("code") == "not_assigned"
    expect coop.editor.put("/pictures/1", picture_json(1, bob.id)).status() == 204
    for match_id in [1, 2] {
      expect coop.editor.put("/pictures/99", picture_json(match_id, bob.id)).status() == 404
    }

    expect listed_ids(coop.editor, "/pictures") == [2, 3]
      and coop.editor.get("/pictures/1").status() == 404
    expect is_unknown(report(post, 1, "front_page")) and is_unknown(buy(post, 1, "2026-10", 100))
    expect coop.editor.delete(assignment(bob)).status() == 204

    expect reopen("2026-09").status() == 204 and settle("2026-10", 1000).status() == 201
    expect paid(bob, "2026-10") == (45_000, 45_000, 0)
    expect statement(ann, "2026-10").int_at("overpaid_cents") == 45_000
  })
}

test "only an editor may remove a picture" {
  with_server(() => {
    Season { coop, ann, post, .. } = cover_derby()
    for other in [treasurer(), ann.api, post.api] {
      expect other.delete("/pictures/2").status() == 403
    }

    expect anonymous().delete("/pictures/2").status() == 401
    expect remove(coop, 99) == 404
    expect listed_ids(coop.editor, "/pictures") == [1, 2, 3]
  })
}

test "the month goes on without a removed picture" {
  with_server(() => {
    Season { coop, ann, bob, post } = cover_derby()
    expect remove(coop, 2) == 204
    expect is_unknown(report(post, 2, "front_page", "2026-09-06"))
    expect is_unknown(buy(post, 2, "2026-09", 10_000))
    _ = added(report(post, 1, "front_page", "2026-09-06"))
    _ = added(report(post, 3, "back_page", "2026-09-06"))
    _ = added(pay_fee(post, "2026-09", 32_000))

    settled = settle("2026-09", 1000)
    expect settled.int_at("receipts_cents") == 32_000 and settled.int_at("payout_cents") == 28_800
    expect settled.int_at("commission_cents") == 3200
    expect paid(ann, "2026-09") == (18_000, 18_000, 0)
      and paid(bob, "2026-09") == (10_800, 10_800, 0)
  })
}

test "a photographer can be unassigned once all of their pictures there are removed" {
  with_server(() => {
    Season { coop, ann, .. } = cover_derby()
    assignments = coop.editor.get("/assignments").body
    expect remove(coop, 1) == 204
    expect coop.editor.delete(assignment(ann)).status() == 409
    expect remove(coop, 2) == 204
    expect coop.editor.get("/assignments").body == assignments
    expect coop.editor.delete(assignment(ann)).status() == 204
    expect coop.editor.put(assignment(ann), "").status() == 204
    expect listed_ids(coop.editor, "/pictures") == [3]
  })
}

test "a photographer whose only picture is removed stays in the pool, and gets their share" {
  with_server(() => {
    Season { coop, ann, bob, post } = cover_derby()
    expect coop.set_pool(1, [(ann.id, 1), (bob.id, 1)]).status() == 204
    agreement = coop.editor.get("/matches/1/pool").body
    expect remove(coop, 3) == 204
    expect coop.editor.get("/matches/1/pool").body == agreement
    expect coop.editor.delete(assignment(bob)).status() == 409

    _ = added(buy(post, 1, "2026-09", 10_000))
    expect settle("2026-09", 1000).status() == 201
    expect paid(ann, "2026-09") == (4500, 4500, 0) and paid(bob, "2026-09") == (4500, 4500, 0)
  })
}

test "a removal doesn't upset paging, outlasts a restart, and frees no id" {
  with_server(() => {
    Season { coop, ann, .. } = cover_derby()
    expect listed_ids(coop.editor, "/pictures?limit=2") == [1, 2]
    next = coop.editor.get("/pictures?limit=2").text_at("next")
    expect remove(coop, 2) == 204
    expect listed_ids(coop.editor, "/pictures?limit=2&after={next}") == [3]
    expect remove(coop, 3) == 204

    kill()
    start([])
    id = coop.add_picture(1, ann)
    expect id > 3 and listed_ids(coop.editor, "/pictures") == [1, id]
  })
}

// ## Pictures that have been used or sold

// The Post's fee pays 20000 for picture 2 and 12000 for picture 3, and it buys picture 2 for 5000.
fn pay_for_september(post: Person) {
  _ = added(report(post, 2, "front_page", "2026-09-06"))
  _ = added(report(post, 3, "back_page", "2026-09-06"))
  _ = added(pay_fee(post, "2026-09", 32_000))
  _ = added(buy(post, 2, "2026-09", 5000))
}

test "a removed picture is paid for the uses and sales that it already had, and gets no more" {
  with_server(() => {
    Season { coop, ann, bob, post } = cover_derby()
    pay_for_september(post)
    expect remove(coop, 2) == 204
    expect is_unknown(report(post, 2, "front_page", "2026-09-07"))
    expect is_unknown(buy(post, 2, "2026-09", 5000))

    expect settle("2026-09", 1000).int_at("receipts_cents") == 37_000
    expect payouts("2026-09") == [(ann.id, 0, 22_500), (bob.id, 0, 10_800)]
    expect statement(ann, "2026-09").json_at("matches.0.pictures")
      == `[{"picture_id":2,"caption":"A goal","earned_cents":25000}]`
  })
}

test "an unassigned photographer's removed picture still repays their advance, and is reworked" {
  with_server(() => {
    Season { coop, ann, bob, post } = cover_derby()
    pay_for_september(post)
    _ = added(scene.advance(1, ann, 2000))
    expect remove(coop, 1) == 204 and remove(coop, 2) == 204
    expect coop.editor.delete(assignment(ann)).status() == 204
    expect settle("2026-09", 1000).status() == 201
    expect payouts("2026-09") == [(ann.id, 2000, 20_500), (bob.id, 0, 10_800)]

    expect reopen("2026-09").status() == 204
    expect post.api.delete("/uses/2").status() == 204
    expect settle("2026-10").status() == 201
    expect payouts("2026-10") == [(ann.id, 0, 10_800), (bob.id, 0, -10_800)]
  })
}

test "a removed picture is settled even if nobody is left on its match's team" {
  with_server(() => {
    Season { coop, ann, bob, post } = cover_derby()
    pay_for_september(post)
    for id in 1..=3 { expect remove(coop, id) == 204 }
    for member in [ann, bob] {
      expect coop.editor.delete(assignment(member)).status() == 204
    }

    expect settle("2026-09", 1000).status() == 201
    expect payouts("2026-09") == [(ann.id, 0, 22_500), (bob.id, 0, 10_800)]
  })
}

test "a removed picture's use can still be withdrawn, and its sale removed" {
  with_server(() => {
    Season { coop, bob, post, .. } = cover_derby()
    pay_for_september(post)
    expect remove(coop, 2) == 204
    expect post.api.delete("/uses/1").status() == 204
    expect treasurer().delete("/receipts/2").status() == 204
    expect settle("2026-09", 1000).status() == 201
    expect payouts("2026-09") == [(bob.id, 0, 28_800)]
  })
}

test "removing a settled picture changes no statement, and reworking its month moves no money" {
  with_server(() => {
    Season { coop, ann, post, .. } = cover_derby()
    pay_for_september(post)
    expect settle("2026-09", 1000).status() == 201
    before = statement(ann, "2026-09").body
    expect remove(coop, 2) == 204

    expect reopen("2026-09").status() == 204
    expect is_unknown(report(post, 2, "front_page", "2026-09-07"))
    expect settle("2026-10").status() == 201
    expect payouts("2026-10").is_empty() and statement(ann, "2026-09").body == before
  })
}

test "a picture that an older build recorded can be removed" {
  scene.with_old_september(() => {
    editor = add_person("eve", :editor).api
    before = treasurer().get("/photographers/2/statements/2026-09").body
    expect listed_ids(editor, "/pictures") == [1]
    expect editor.delete("/matches/1/photographers/2").status() == 409
    expect editor.delete("/pictures/1").status() == 204
    expect editor.delete("/matches/1/photographers/2").status() == 204
    expect listed_ids(editor, "/pictures").is_empty()
    expect treasurer().get("/photographers/2/statements/2026-09").body == before
  })
}

// ## Races and crashes

// The delays for a race that either request may start first, by one of many margins.
fn either_first() -> [Duration; 2] { [24ms, 2ms * each(0..=24)] }

test "a use or a sale that races a removal is either refused, or saved before it and paid for" {
  with_server(() => {
    Season { coop, ann, post, .. } = cover_derby()
    is_sale = each(true, false)
    rows = if is_sale { "/receipts" } else { "/uses" }
    (accepted, after_removal) = race(
      either_first(),
      () => if is_sale {
        buy(post, 2, "2026-09", 1000)
      } else {
        report(post, 2, "front_page", "2026-09-06")
      },
      () => {
        expect remove(coop, 2) == 204
        post.api.get(rows)
      },
    )

    expect post.api.get(rows).body == after_removal.body
    expect accepted.status() == 201 or is_unknown(accepted)
    _ = added(pay_fee(post, "2026-09", 1000))
    expect settle("2026-09").status() == 201
    expect payouts("2026-09") == if accepted.status() == 201 { [(ann.id, 0, 1000)] } else { [] }
  })
}

test "a correction that races a removal doesn't bring the picture back" {
  with_server(() => {
    Season { coop, bob, .. } = cover_derby()
    (corrected, removed) = race(
      either_first(),
      () => coop.editor.put("/pictures/2", picture_json(1, bob.id)),
      () => coop.editor.delete("/pictures/2"),
    )
    expect (corrected.status(), removed.status()) == (204, 204)
    expect listed_ids(coop.editor, "/pictures") == [1, 3]
  })
}

test "of two removals at once, one gets 404" {
  with_server(() => {
    coop = cover_derby().coop
    statuses = simulate(only: [], () => tasks.map_index(2, _ => remove(coop, 2)))
    expect statuses.sorted() == [204, 404]
  })
}

test "a removal that was answered is kept, whatever fails while it's made" {
  with_server(() => {
    coop = cover_derby().coop
    first = simulate(() => coop.editor.delete("/pictures/2"))
    again = remove(coop, 2)
    expect again == 404 or (again == 204 and first.end is not :status(204))
    expect listed_ids(coop.editor, "/pictures") == [1, 3]
  })
}
