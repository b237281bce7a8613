// Each of these writes is one that no route makes, sent straight to the database.
import error
import keys
import sql
import time { YearMonth }
import server/scenarios
import server/test_db
import ./credits { ann_at_derby, ann_at_final, bob_at_derby, bob_at_final }
import ./division { Allocation, Credit, Receipt, Usage }
import ./paying { Line, MonthEntry, Standing, draw_up }
import ./reckoning { reckon }
import ./sharing { Entry, Member }
import ./scene { add_coop, add_person, added, advance, pay_fee, report, settle, with_server }
import ./money
import ./withholding { Transfer, withhold }

with scenarios, Keys, keys.KeyChecks = scene.fake_keys()

// Receipt 1 paid 1000 for picture 1, of which 300 repaid an advance. Receipt 2 is unsettled, and
// its client used picture 2.
fn settle_a_fee() {
  (coop, post) = (add_coop(), add_person("post", :client))
  _ = added(report(post, coop.add_picture(coop.derby, coop.ann), "front_page"))
  _ = added(report(post, coop.add_picture(coop.derby, coop.bob), "front_page", "2027-02-01"))
  _ = added(advance(coop.derby, coop.ann, 300))
  for month in ["2027-01", "2027-02"] { _ = added(pay_fee(post, month, 1000)) }
  expect settle("2027-01").status() == 201
}

// A step of db_rules is named only in the failure's text.
fn broken_rule(refusal: error.Error) -> Text {
  if refusal.cause is :constraint(name) { return name }
  "{refusal.detail()}".trim_prefix("it broke the rule ")
}

fn expect_refused(rule: Str, write: sql.Statement) {
  with db.Pool = db.new_pool(), db.Db = test_db.of_scene() {
    _ = db.execute(write) catch e {
      expect broken_rule(e) == rule
      return
    }
  }

  panic("the write was saved")
}

test "the database refuses to change what has been settled" {
  with_server(() => {
    settle_a_fee()
    expect_refused("settlement_is_final", "update settlement set commission_basis_points = 1")
    expect_refused("line_is_final", "update line set earned_cents = 1001, commission_cents = 1")
    expect_refused("line_is_kept", "with its as (delete from entry) delete from line")
    expect_refused("entry_is_final", "update entry set earned_cents = 1001")
    expect_refused("entry_is_kept", "delete from entry")
    expect_refused("transfer_is_final", "update transfer set to_pay_cents = 1")
    expect_refused("transfer_is_kept", "delete from transfer")
    expect_refused("allocation_is_final", "update allocation set photographer_id = 4")
    expect_refused("allocation_is_kept", "delete from allocation")
    expect_refused("settled_receipt_is_final", "update receipt set settled_in = null")
    expect_refused("use_is_final", "update picture_use set weight = 1")
  })
}

test "the database refuses money that doesn't add up, or that goes to an unused picture" {
  with_server(() => {
    settle_a_fee()
    expect_refused(
      "settlement_check",
      "insert into settlement values ('2027-02', 0, 0, 1, 0, 0, 0)",
    )
    expect_refused(
      "settlement_adds_up",
      "insert into settlement values ('2027-02', 0, 1, 1, 0, 0, 0)",
    )
    expect_refused(
      "settlement_adds_up",
      "insert into line values ('2027-01', 1, 4, 1, 0, 0, 0, 0, 1, 0)",
    )
    expect_refused(
      "allocation_was_used_by_weight_if_closed",
      "insert into allocation values (1, 2, '2027-01', 1, 4, 1, 0)",
    )

    // This gives the cooperative a fee whose client used a picture.
    expect_refused(
      "receipt_is_allocated_for_good",
      """
        with added as (
          insert into settlement values ('2027-02', 0, 1000, 0, 0, 0, 1000, now(), 0, array[2]))
        update receipt set settled_in = '2027-02' where id = 2
        """,
    )
  })
}

test "the database refuses to recover more than that photographer was advanced for that match" {
  with_server(() => {
    settle_a_fee()
    rule = "edited_advance_covers_recovered"
    expect_refused(rule, "update advance set cents = 299")
    expect_refused(rule, "update advance set photographer_id = 4")
    expect_refused(rule, "update advance set match_id = 2")

    // Bob, who had no advance, repays all that he earned.
    expect_refused(
      "excess_is_given_back",
      """
        with added as (insert into settlement values ('2027-02', 0, 1000, 0, 1000, 0, 0)),
          settled as (update receipt set settled_in = '2027-02' where id = 2),
          divided as (insert into allocation values (2, 2, '2027-02', 1, 4, 20, 1000)),
          counted as (insert into entry values ('2027-02', '2027-02', 1, 4, 1000, 0, 0, 0)),
          sent as (insert into transfer values ('2027-02', 4, 0, 0))
        insert into line values ('2027-02', 1, 4, 1000, 0, 0, 0, 1000, 0, -1000)
        """,
    )
  })
}

fn giving_back(cents: Int, still_owed: Int) -> sql.Statement {
  """
    with added as (insert into settlement values ('2027-02', 0, 0, {cents}, {-cents}, 0, 0)),
      sent as (insert into transfer values ('2027-02', 3, {cents}, 0))
    insert into line values ('2027-02', 1, 3, 0, 0, 0, 0, {-cents}, {cents}, {still_owed})
    """
}

test "the database refuses a settlement that doesn't give back just what was recovered in excess" {
  with_server(() => {
    settle_a_fee()
    treasurer = scene.treasurer()
    expect treasurer.delete("/advances/1").status() == 204
    _ = added(scene.with_new_key(treasurer).post("/advances", scene.advance_json(1, 3, 100)))
    rule = "excess_is_given_back"
    expect_refused(rule, "insert into settlement values ('2027-02', 0, 0, 0, 0, 0, 0)")
    expect_refused(rule, giving_back(199, still_owed: -1))
    for still_owed in [0, 1] {
      expect_refused("advance_is_repaid_first_or_given_back", giving_back(201, still_owed))
    }

    with db.Pool = db.new_pool(), db.Db = test_db.of_scene() {
      _ = db.execute(giving_back(200, still_owed: 0))
    }
  })
}

test "the database refuses to bring a removed picture back, or to take a new use or sale of it" {
  with_server(() => {
    settle_a_fee()
    editor = add_person("ed", :editor).api
    unused = added(editor.post("/pictures", scene.picture_json(1, 3)))
    for id in [2, unused] { expect editor.delete("/pictures/{id}").status() == 204 }
    rule = "removed_picture_stays_removed"
    expect_refused(rule, "update picture set is_listed = true where id = 2")
    expect_refused(rule, "update picture set id = 99 where id = {unused}")
    expect_refused("removed_picture_is_kept", "delete from picture where id = {unused}")
    expect_refused(
      "picture_is_listed",
      "insert into picture_use values (9, 5, 2, 'back_page', 12, '2027-02-10', '2027-02')",
    )
    expect_refused("picture_is_listed", "insert into receipt values (9, 5, '2027-02', 2, 100)")
  })
}

// ## Settlements that add up, and are still wrong

// What a settlement loads.
data Loaded {
  receipts: List<Receipt>,
  members: List<Member>,
  rate: money.BasisPoints,
  standings: Map<Credit, Standing>,
}

// What it saves.
data Sums {
  allocations: List<Allocation>,
  lines: List<Line>,
  transfers: List<Transfer>,
  unused_cents: Int,
}

fn Loaded.reckon(self) -> Sums {
  month = YearMonth.parse("2027-01") else never
  reckoning = reckon(@receipts, @members, @rate)
  entries = reckoning.entries.map(entry => MonthEntry { month, entry })
  lines = draw_up(month, entries, @standings)
  Sums {
    allocations: reckoning.allocations,
    lines,
    transfers: withhold(lines, Map()),
    unused_cents: reckoning.unused_cents,
  }
}

fn Loaded.set_owed(edit self, credit: Credit, owed: Int) {
  @standings[credit] = Standing { advanced: owed, recovered: 0, paid: 0 }
}

// Records a January that's ready to settle. Its lines will be in the order of the members.
fn record_january() -> Loaded {
  (coop, post, idle) = (add_coop(), add_person("post", :client), add_person("idle", :client))
  _ = added(report(post, coop.add_picture(coop.derby, coop.ann), "front_page"))
  _ = added(report(post, coop.add_picture(coop.derby, coop.bob), "inside_page"))
  _ = added(report(post, coop.add_picture(coop.final, coop.ann), "web_article"))
  expect coop.set_pool(coop.derby, [(coop.ann.id, 1), (coop.bob.id, 2)]).status() == 204
  _ = added(advance(coop.derby, coop.ann, 1000))
  used: List<Usage> = [
    Usage { picture_id: 1, credit: ann_at_derby, weight: 20 },
    Usage { picture_id: 2, credit: bob_at_derby, weight: 6 },
    Usage { picture_id: 3, credit: ann_at_final, weight: 4 },
  ]
  Loaded {
    receipts: [
      Receipt { id: added(pay_fee(post, "2027-01", 3000)), cents: 3000, used },
      Receipt {
        id: added(pay_fee(idle, "2027-01", 500)),
        cents: 500,
        used: [],
        is_named_unused: true,
      },
    ],
    members: [
      Member { credit: ann_at_derby, pool_shares: 1 },
      Member { credit: bob_at_derby, pool_shares: 2 },
      Member { credit: ann_at_final, pool_shares: 0 },
    ],
    rate: 1000,
    standings: Map.of(used, usage => {
      (
        usage.credit,
        Standing {
          advanced: if usage.credit == ann_at_derby { 1000 } else { 0 },
          recovered: 0,
          paid: 0,
        },
      )
    }),
  }
}

// Saves January with totals that match its lines. Returns the rule that refused it, or "saved".
fn save_january(sums: Sums, unused_fees: [Int] = [2]) -> Text {
  with db.Pool = db.new_pool(), db.Db = test_db.of_scene() {
    db.transaction(tx => {
      tx.execute("""
        insert into settlement values ('2027-01', 1000, 3500,
          {sums.lines.sum(line => line.payout_cents)},
          {sums.lines.sum(line => line.recovered_cents)},
          {sums.lines.sum(line => line.entry.commission_cents)}, {sums.unused_cents},
          now(), 0, {unused_fees}::bigint[])
        """)
      tx.execute("update receipt set settled_in = '2027-01'")
      for part in sums.allocations {
        Usage { picture_id, credit, weight } = part.usage
        tx.execute("""
          insert into allocation values ({part.receipt_id}, {picture_id}, '2027-01',
            {credit.match_id}, {credit.photographer_id}, {weight}, {part.cents})
          """)
      }

      for line in sums.lines {
        tx.execute("""
          insert into line values ('2027-01', {line.entry.credit.match_id}, {line.entry.credit.photographer_id},
            {line.entry.earned_cents}, {line.entry.commission_cents}, {line.entry.to_pool_cents},
            {line.entry.from_pool_cents}, {line.recovered_cents}, {line.payout_cents},
            {line.still_owed_cents}, {line.correction_cents})
          """)
      }

      for sent in sums.transfers {
        tx.execute("""
          insert into transfer
          values ('2027-01', {sent.photographer_id}, {sent.to_pay_cents}, {sent.overpaid_cents})
          """)
      }

      tx.execute("""
        insert into entry select settled_in, settled_in, match_id, photographer_id,
          earned_cents, commission_cents, to_pool_cents, from_pool_cents from line
        """)
    }) catch e {
      return broken_rule(e)
    }
  }

  "saved"
}

// If the lines are spoiled, the transfers are made to agree with them.
fn expect_sums_refused(rule: Str, loaded: Loaded, spoil: fn(edit Sums)) {
  var sums = loaded.reckon()
  spoil(edit sums)
  if sums.lines != loaded.reckon().lines { sums.transfers = withhold(sums.lines, Map()) }
  expect save_january(sums) == rule
}

test "the database refuses money under the wrong match or person, or moved to the cooperative" {
  with_server(() => {
    january = record_january()

    // Ann's earnings at the final go to Bob, who is on its team but took no picture.
    expect add_person("ed", :editor).api.put("/matches/2/photographers/4", "").status() == 204
    expect_sums_refused(
      "line_was_earned_by_month",
      january,
      sums => sums.lines[2].entry.credit.photographer_id = 4,
    )

    // They're saved under a match that she took no picture at.
    friendly = scene.add_match(add_person("flo", :editor).api, "Friendly", [3])
    expect_sums_refused(
      "line_was_earned_by_month",
      january,
      sums => sums.lines[2].entry.credit.match_id = friendly,
    )

    // A cent of the derby's pool comes out at the final.
    expect_sums_refused("pool_is_paid_out", january, sums => {
      sums.lines[1].entry.from_pool_cents -= 1
      sums.lines[1].payout_cents -= 1
      sums.lines[2].entry.from_pool_cents += 1
      sums.lines[2].payout_cents += 1
    })

    // Bob has a line at the final, with nothing in it.
    expect_sums_refused("entry_has_real_amounts", january, sums => {
      entry = Entry.sum_of(bob_at_final, [])
      sums.lines.push(Line { ..copy sums.lines[2], entry, payout_cents: 0 })
    })

    // A line has a correction that no entry accounts for.
    expect_sums_refused(
      "line_is_its_entries_or_gives_back",
      january,
      sums => sums.lines[2].correction_cents = 1,
    )

    // The cooperative keeps what the final earned.
    expect_sums_refused("unused_is_idle_fees_less_reworked", january, sums => {
      sums.unused_cents += sums.lines.remove(2).entry.earned_cents
    })

    expect save_january(january.reckon()) == "saved"
  })
}

test "the database refuses to give the cooperative a fee that the treasurer didn't name" {
  with_server(() => {
    sums = record_january().reckon()
    expect save_january(sums, unused_fees: []) == "unused_was_named"
    expect save_january(sums, unused_fees: [1, 3]) == "unused_was_named"
    expect save_january(sums, unused_fees: [1, 2]) == "saved"
  })
}

test "the database refuses a transfer that's missing, or that doesn't follow from the payouts" {
  with_server(() => {
    january = record_january()
    expect_sums_refused("line_has_a_transfer", january, sums => sums.transfers.truncate(1))
    rule = "overpayment_is_withheld_once"
    expect_sums_refused(rule, january, sums => sums.transfers[1].to_pay_cents += 1)
    expect_sums_refused("transfer_check", january, sums => {
      sums.transfers[1].to_pay_cents += 1
      sums.transfers[1].overpaid_cents += 1
    })

    expect save_january(january.reckon()) == "saved"
    expect_refused(rule, "insert into transfer values ('2027-01', 5, 0, 0)")
  })
}

fn expect_load_refused(rule: Str, loaded: Loaded, spoil: fn(edit Loaded)) {
  var wrong = copy loaded
  spoil(edit wrong)
  expect save_january(wrong.reckon()) == rule
}

test "the database refuses a fee that isn't divided by the recorded uses and credits" {
  with_server(() => {
    january = record_january()
    weights = "allocation_was_used_by_weight_if_closed"
    expect_load_refused(weights, january, wrong => wrong.receipts[0].used[1].weight = 7)
    expect_load_refused(weights, january, wrong => wrong.receipts[0].used.truncate(2))
    expect_load_refused("allocation_follows_credit", january, wrong => {
      wrong.receipts[0].used[2].credit = ann_at_derby
    })

    expect_load_refused("allocation_follows_credit", january, wrong => {
      wrong.receipts[0].used[1].credit = ann_at_derby
    })

    // A picture that one client used is listed under the other, who used nothing.
    expect_sums_refused("receipt_is_allocated_for_good", january, sums => {
      sums.allocations.push(Allocation { ..copy sums.allocations[0], receipt_id: 2, cents: 0 })
    })

    // A cent of Bob's picture goes to Ann's, and the lines are made to agree.
    expect_sums_refused(weights, january, sums => {
      sums.allocations[0].cents += 1
      sums.lines[0].entry.earned_cents += 1
      sums.lines[0].entry.to_pool_cents += 1
      sums.allocations[1].cents -= 1
      sums.lines[1].entry.earned_cents -= 1
      sums.lines[1].entry.commission_cents -= 1
      sums.lines[1].entry.from_pool_cents += 1
      sums.lines[1].payout_cents += 1
    })

    expect save_january(january.reckon()) == "saved"
  })
}

test "the database refuses lines that ignore the rate, the agreement or an advance" {
  with_server(() => {
    january = record_january()
    expect_load_refused("line_follows_terms_by_month", january, wrong => wrong.rate = 1010)
    expect_load_refused(
      "line_follows_terms_by_month",
      january,
      wrong => wrong.members[2].pool_shares = 1,
    )
    expect_load_refused(
      "pool_follows_shares_by_month",
      january,
      wrong => wrong.members[0].pool_shares = 2,
    )
    for owed in [0, 999, 1001] {
      expect_load_refused(
        "advance_is_repaid_first_or_given_back",
        january,
        wrong => wrong.set_owed(ann_at_derby, owed),
      )
    }

    // Ann is paid a cent while she still owes.
    expect_sums_refused("advance_is_repaid_first_or_given_back", january, sums => {
      sums.lines[0].recovered_cents -= 1
      sums.lines[0].still_owed_cents += 1
      sums.lines[0].payout_cents += 1
    })

    // Her earnings at the final repay her advance for the derby.
    expect_load_refused("excess_is_given_back", january, wrong => wrong.set_owed(ann_at_final, 220))

    expect save_january(january.reckon()) == "saved"
  })
}

test "the database refuses an allocation of an unsettled fee, or of a sale to another picture" {
  with_server(() => {
    settle_a_fee()
    rule = "allocation_was_used_by_weight_if_closed"
    expect_refused(rule, "insert into allocation values (2, 2, '2027-01', 1, 4, 20, 1000)")

    club = add_person("club", :client)
    _ = added(report(club, 2, "web_thumbnail", "2027-02-01"))
    _ = added(scene.buy(club, 1, "2027-02", 500))
    scenarios.wait(3h)
    expect settle("2027-02").status() == 201
    expect_refused(rule, "insert into allocation values (3, 2, '2027-02', 1, 4, 0, 0)")
  })
}

test "the database refuses a line for a settled month, even one that changes no total" {
  with_server(() => {
    settle_a_fee()
    expect_refused(
      "line_is_its_entries_or_gives_back",
      "insert into line values ('2027-01', 2, 3, 0, 0, 0, 0, 0, 0, 0)",
    )
    expect_refused(
      "line_is_its_entries_or_gives_back",
      "insert into line values ('2027-01', 2, 3, 0, 0, 5, 5, 0, 0, 0)",
    )
  })
}

test "the database refuses an entry for a settled month, even one that changes no line" {
  with_server(() => {
    expect settle("2026-12").status() == 201
    settle_a_fee()
    expect_refused(
      "entry_comes_with_its_settlement",
      "insert into entry values ('2027-01', '2026-12', 1, 3, 0, 0, 0, 0)",
    )
  })
}

// ## Reworks

// February's settlement, which reworks `settle_a_fee`'s January now that picture 1 is Bob's.
data Rework {
  reworked: List<Text> = ["2027-01"],
  closes_january: Bool = true,
  moves_picture: Bool = true,
  anns_payout: Int = -700,  // The rest of her 1000 is owed again.
  anns_overpaid: Int = 700,
  bobs_commission: Int = 0,
}

fn reopen_with_wrong_credit() -> scenarios.TestClient {
  settle_a_fee()
  editor = add_person("ed", :editor).api
  expect editor.put("/pictures/1", scene.picture_json(1, 4)).status() == 204
  expect scene.reopen("2027-01").status() == 204
  editor
}

// Returns the rule that refused it, or "saved".
fn save_rework(rework: Rework) -> Text {
  Rework { anns_payout, bobs_commission, .. } = rework
  (undone, bobs_payout) = (-1000 - anns_payout, 1000 - bobs_commission)
  with db.Pool = db.new_pool(), db.Db = test_db.of_scene() {
    db.transaction(tx => {
      (payout, recovered) = if rework.moves_picture {
        (anns_payout + bobs_payout, undone)
      } else {
        (0, 0)
      }

      tx.execute("""
        insert into settlement values ('2027-02', 2000, 0, {payout}, {recovered}, {bobs_commission},
          0, now(), 0, array[]::bigint[], {rework.reworked}::text[])
        """)
      if rework.moves_picture {
        tx.execute("""
          insert into allocation values (1, 1, '2027-02', 1, 3, -20, -1000, '2027-01'),
            (1, 1, '2027-02', 1, 4, 20, 1000, '2027-01')
          """)
        tx.execute("""
          insert into line values
            ('2027-02', 1, 3, -1000, 0, 0, 0, {undone}, {anns_payout}, {-undone}, -1000),
            ('2027-02', 1, 4, 1000, {bobs_commission}, 0, 0, 0, {bobs_payout}, 0, {bobs_payout})
          """)
        tx.execute("""
          insert into entry values ('2027-02', '2027-01', 1, 3, -1000, 0, 0, 0),
            ('2027-02', '2027-01', 1, 4, 1000, {bobs_commission}, 0, 0)
          """)
        tx.execute("""
          insert into transfer
          values ('2027-02', 3, 0, {rework.anns_overpaid}), ('2027-02', 4, {bobs_payout}, 0)
          """)
      }

      if rework.closes_january { tx.execute("delete from reopened") }
    }) catch e {
      return broken_rule(e)
    }
  }

  "saved"
}

test "the database refuses a rework that's skipped, at the new rate, or takes back the wrong money" {
  with_server(() => {
    _ = reopen_with_wrong_credit()
    wrong = [
      ("settlement_closes_reopened", Rework { closes_january: false }),
      ("allocation_comes_with_its_settlement", Rework { reworked: [] }),
      ("rework_follows_credit", Rework { moves_picture: false }),
      ("line_follows_terms_by_month", Rework { bobs_commission: 200 }),
      ("loss_is_taken_back_in_order", Rework { anns_payout: -699, anns_overpaid: 699 }),
      ("loss_is_taken_back_in_order", Rework { anns_payout: -701, anns_overpaid: 701 }),
      ("overpayment_is_withheld_once", Rework { anns_overpaid: 0 }),
    ]
    for (rule, rework) in wrong { expect save_rework(rework) == rule }
    expect save_rework(Rework {}) == "saved"
  })
}

test "the database refuses a rework that leaves out a pool or a use" {
  with_server(() => {
    editor = reopen_with_wrong_credit()
    pool = `{"members":[{"photographer_id":3,"shares":1},{"photographer_id":4,"shares":1}]}`
    expect editor.put("/matches/1/pool", pool).status() == 204
    expect save_rework(Rework {}) == "line_follows_terms_by_month"
    expect editor.delete("/matches/1/pool").status() == 204

    with db.Pool = db.new_pool(), db.Db = test_db.of_scene() {
      _ = db.execute(
        "insert into picture_use values (9, 5, 2, 'back_page', 12, '2027-01-10', '2027-01')"
      )
    }

    expect save_rework(Rework {}) == "allocation_was_used_by_weight_if_closed"
    expect_refused("allocation_was_used_by_weight_if_closed", "delete from reopened")
  })
}

test "the database refuses to add to a reopened month, or to leave a divided fee with no use" {
  with_server(() => {
    _ = reopen_with_wrong_credit()
    rule = "allocation_comes_with_its_settlement"
    expect_refused(rule, "insert into allocation values (1, 2, '2027-01', 1, 4, 1, 0)")
    expect_refused("receipt_is_allocated_for_good", "delete from picture_use where id = 1")

    expect save_rework(Rework {}) == "saved"
    expect scene.reopen("2027-01").status() == 204
    expect_refused(rule, "insert into allocation values (1, 2, '2027-02', 1, 4, 1, 0, '2027-01')")
  })
}

// Reworks December, whose sale of picture 2 for 1000 was Bob's and not Ann's.
fn taking_back(payout: Int) -> sql.Statement {
  owed = 1000 - payout
  """
    with added as (insert into settlement values ('2027-01', 0, 0, {owed}, {-owed}, 0, 0,
        now(), 0, array[]::bigint[], array['2026-12'])),
      closed as (delete from reopened),
      moved as (insert into allocation values (2, 2, '2027-01', 1, 3, -1, -1000, '2026-12'),
        (2, 2, '2027-01', 1, 4, 1, 1000, '2026-12')),
      counted as (insert into entry values ('2027-01', '2026-12', 1, 3, -1000, 0, 0, 0),
        ('2027-01', '2026-12', 1, 4, 1000, 0, 0, 0)),
      sent as (insert into transfer values ('2027-01', 3, 0, {payout}), ('2027-01', 4, 1000, 0))
    insert into line values ('2027-01', 1, 3, -1000, 0, 0, 0, {-owed}, {-payout}, {owed}, -1000),
      ('2027-01', 1, 4, 1000, 0, 0, 0, 0, 1000, 0, 1000)
    """
}

test "the database refuses to leave an advance repaid by what was earned before it" {
  with_server(() => {
    scene.Season { coop, ann, bob, post } = scene.begin_season()
    for at, month in ["2026-11", "2026-12"] {
      _ = added(advance(1, ann, [100, 300][at]))
      _ = added(scene.buy(post, at + 1, month, 1000))
      expect settle(month).status() == 201
    }

    expect coop.editor.put("/pictures/2", scene.picture_json(1, bob.id)).status() == 204
    expect scene.reopen("2026-12").status() == 204
    for payout in [0, 699, 701, 1000] {
      expect_refused("loss_is_taken_back_in_order", taking_back(payout))
    }

    with db.Pool = db.new_pool(), db.Db = test_db.of_scene() { _ = db.execute(taking_back(700)) }
  })
}
