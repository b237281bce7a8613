// Each of these writes is one that no route makes, sent straight to the database.
import keys
import sql
import server/scenarios
import server/test_db
import ./scene { add_coop, add_person, added, advance, pay_fee, report, settle, with_server }

with scenarios, Keys, keys.KeyChecks = scene.fake_keys()

// Receipt 1 paid 1000 for picture 1, of which 300 repaid an advance. Receipt 2 is unsettled, and
// its client used picture 2.
fn settle_a_fee() {
  (coop, post) = (add_coop(), add_person("post", :client))
  _ = added(report(post, coop.add_picture(coop.derby, coop.ann), "front_page"))
  _ = added(report(post, coop.add_picture(coop.derby, coop.bo), "front_page", "2027-02-01"))
  _ = added(advance(coop.derby, coop.ann, 300))
  for month in ["2027-01", "2027-02"] { _ = added(pay_fee(post, month, 1000)) }
  expect settle("2027-01").status() == 201
}

fn expect_refused(rule: Str, write: sql.Statement) {
  with db.Pool = db.new_pool(), db.Db = test_db.of_scene() {
    _ = db.execute(write) catch e {
      expect "{e.detail()}".contains(rule)
      return
    }
  }

  panic("the write was saved")
}

test "the database refuses to change what has been settled" {
  with_server(() => {
    settle_a_fee()
    expect_refused("settlement_is_final", "update settlement set commission_basis_points = 1")
    expect_refused("line_is_final", "update line set earned_cents = 1001, commission_cents = 1")
    expect_refused("line_is_kept", "delete from line")
    expect_refused("allocation_is_final", "update allocation set photographer_id = 4")
    expect_refused("allocation_is_kept", "delete from allocation")
    expect_refused("settled_receipt_is_final", "update receipt set settled_in = null")
    expect_refused("use_is_final", "update picture_use set weight = 1")
  })
}

test "the database refuses money that doesn't add up, or that goes to an unused picture" {
  with_server(() => {
    settle_a_fee()
    expect_refused(
      "settlement_check",
      "insert into settlement values ('2027-02', 0, 0, 1, 0, 0, 0)",
    )
    expect_refused(
      "settlement_adds_up",
      "insert into settlement values ('2027-02', 0, 1, 1, 0, 0, 0)",
    )
    expect_refused(
      "settlement_adds_up",
      "insert into line values ('2027-01', 1, 4, 1, 0, 0, 0, 0, 1, 0)",
    )
    expect_refused(
      "allocation_was_used",
      "insert into allocation values (1, 2, '2027-01', 1, 4, 1, 0)",
    )

    // This gives the cooperative a fee whose client used a picture.
    expect_refused(
      "receipt_is_allocated",
      """
        with added as (insert into settlement values ('2027-02', 0, 1000, 0, 0, 0, 1000))
        update receipt set settled_in = '2027-02' where id = 2
        """,
    )
  })
}
