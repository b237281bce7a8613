// A fee whose client hasn't reported waits, until it does or the treasurer names the fee as unused.
import keys
import server/scenarios
import ./scene {
  Person, add_coop, add_person, added, pay_fee, payouts, report, settle, with_server,
}

with scenarios, Keys, keys.KeyChecks = scene.fake_keys()

data September { ann: Person, post: Person, echo: Person, mail: Person }

// Receipts 1 to 3 are the fees of the Post, the Echo and the Mail. Only the Post has reported: use
// 1, of Ann's picture 1.
fn record_september() -> September {
  coop = add_coop()
  (post, echo, mail) =
    (add_person("post", :client), add_person("echo", :client), add_person("mail", :client))
  _ = added(report(post, coop.add_picture(coop.derby, coop.ann), "front_page", "2026-09-06"))
  _ = added(pay_fee(post, "2026-09", 50_000))
  _ = added(pay_fee(echo, "2026-09", 30_000))
  _ = added(pay_fee(mail, "2026-09", 7000))
  September { ann: coop.ann, post, echo, mail }
}

test "a paper that reports after its month is settled still pays its photographer" {
  with_server(() => {
    September { ann, echo, .. } = record_september()
    expect settle("2026-09", 1000).int_at("unused_cents") == 0
    expect report(echo, 1, "web_article", "2026-09-07").status() == 201
    expect settle("2026-10", 1000).status() == 201
    expect payouts("2026-10") == [(ann.id, 0, 27_000)]
  })
}
