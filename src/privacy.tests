// Each test plays a scene twice, with someone's money different, and compares every byte that the
// others are sent. They try every route, including any that's added later.
import keys
import server/scenarios { Reply, TestClient, anonymous }
import server/two_worlds
import ./scene {
  Coop, Person, add_coop, add_person, added, advance, buy, pay_fee, report, settle, with_server,
}

with scenarios, Keys, keys.KeyChecks = scene.fake_keys()

// The Echo pays for Bob's picture of the derby, so both have money of their own to be shown.
fn add_echo(coop: Coop) -> Person {
  echo = add_person("echo", :client)
  _ = added(report(echo, coop.add_picture(coop.derby, coop.bob), "front_page"))
  _ = added(pay_fee(echo, "2027-01", 4000))
  _ = added(advance(coop.derby, coop.bob, 500))
  echo
}

fn filters(client: Person, photographer: Person) -> List<Text> {
  [
    "/receipts?client_id={client.id}",
    "/receipts?month=2027-01&limit=1",
    "/receipts?waiting=true",
    "/receipts?waiting=false",
    "/uses?client_id={client.id}",
    "/uses?month=2027-01&limit=1",
    "/advances?photographer_id={photographer.id}",
    "/advances?match_id=1&limit=1",
    "/photographers/{photographer.id}/statements/2027-01",
  ]
}

// two_worlds can't make up these writes by itself. Use 1 is the Echo's, so any secret ones follow.
fn probe(coop: Coop, outsiders: [TestClient]) {
  for outsider in outsiders {
    for id in 2..=3 { _ = outsider.delete("/uses/{id}") }

    // Ann is put back, since two_worlds needs a team to try an agreement on.
    assignment = "/matches/{coop.derby}/photographers/{coop.ann.id}"
    _ = outsider.delete(assignment)
    _ = outsider.put(assignment, "")
  }
}

test "nobody else can tell that a client paid for a picture, even its photographer's teammate" {
  set_time_limit(5m)
  two_worlds.run(
    with_server,
    worlds => {
      coop = add_coop()
      (echo, post) = (add_echo(coop), add_person("post", :client))
      picture = coop.add_picture(coop.derby, coop.ann)
      outsiders = [echo.api, coop.bob.api, coop.editor, anonymous()]
      fee = worlds.secretly(owner: post.api, outsiders, () => {
        for day in ["2027-01-10", "2027-02-10"] {
          _ = added(report(post, picture, "front_page", day))
        }

        _ = added(buy(post, picture, "2027-02", 700))
        _ = added(pay_fee(post, "2026-12", 9000))  // This one waits.
        pay_fee(post, "2027-01", 9000)
      })

      expect settle("2027-01", 1000).status() == 201
      probe(coop, outsiders)
      worlds.also_get(filters(post, coop.ann) + ["/receipts/{added(fee)}/allocations"])
    },
    except: ["POST /uses"],
  )  // A new use's id counts those before it, as the third test allows for.
}

test "nobody else can tell that a photographer repaid an advance, even in their pool" {
  set_time_limit(5m)
  two_worlds.run(with_server, worlds => {
    coop = add_coop()
    echo = add_echo(coop)
    expect coop.set_pool(coop.derby, [(coop.ann.id, 1), (coop.bob.id, 1)]).status() == 204
    outsiders = [coop.bob.api, echo.api, coop.editor, anonymous()]
    _ = worlds.secretly(owner: coop.ann.api, outsiders, () => advance(coop.derby, coop.ann, 2500))

    expect settle("2027-01", 1000).status() == 201
    probe(coop, outsiders)
    worlds.also_get(filters(echo, coop.ann))
  })
}

test "nobody else can tell that a rework left a photographer overpaid, even whoever it paid" {
  set_time_limit(5m)
  two_worlds.run(with_server, worlds => {
    coop = add_coop()
    echo = add_echo(coop)
    outsiders = [coop.bob.api, echo.api, coop.editor]
    _ = worlds.secretly(owner: coop.ann.api, outsiders, () => advance(coop.derby, coop.ann, 2500))

    // The Echo's picture is settled as Ann's, and then goes back to Bob.
    for (credited, month) in [(coop.ann.id, "2027-01"), (coop.bob.id, "2027-02")] {
      expect coop.editor.put("/pictures/1", scene.picture_json(coop.derby, credited)).status()
        == 204
      scenarios.wait(3h)
      expect settle(month, 1000).status() == 201
      expect scene.reopen("2027-01").status() == 204
    }

    probe(coop, outsiders)
    worlds.also_get([coop.ann, coop.bob].map(of => "/photographers/{of.id}/statements/2027-02"))
  })
}

// The ids of later rows do show that a row exists (NOTES.md). Here both worlds have as many rows,
// to see that they show no more than that.
test "later ids tell nothing of whose money it is, or how much" {
  set_time_limit(5m)
  two_worlds.run(with_server, worlds => {
    coop = add_coop()
    (echo, post, club) = (add_echo(coop), add_person("post", :client), add_person("club", :client))
    picture = coop.add_picture(coop.final, coop.ann)
    outsiders = [echo.api, coop.bob.api, coop.editor]
    _ = worlds.secretly_either(
      owner: coop.ann.api,
      outsiders,
      () => spend(coop, post, picture, "front_page", 9000),
      () => spend(coop, club, picture, "web_thumbnail", 1),
    )

    _ = added(report(echo, picture, "inside_page", "2027-02-10"))
    _ = added(pay_fee(echo, "2027-02", 4000))
    _ = added(advance(coop.derby, coop.bob, 100))
    expect settle("2027-01", 1000).status() == 201
    probe(coop, outsiders)
    worlds.also_get(filters(post, coop.ann))
  })
}

fn spend(coop: Coop, client: Person, picture: Int, kind: Str, cents: Int) -> Reply {
  _ = added(report(client, picture, kind))
  _ = added(pay_fee(client, "2027-01", cents))
  advance(coop.derby, coop.ann, cents)
}

// Bob's small share of the pool comes to a cent only if Ann's picture sells for over 50 dollars.
test "unassigning doesn't tell an editor how much a picture earned" {
  with_server(() => {
    coop = add_coop()
    expect coop.set_pool(coop.derby, [(coop.ann.id, 9999), (coop.bob.id, 1)]).status() == 204
    picture = coop.add_picture(coop.derby, coop.ann)
    _ = added(buy(add_person("club", :client), picture, "2027-01", each(4000, 6000)))
    expect settle("2027-01").status() == 201

    expect coop.editor.delete("/matches/{coop.derby}/pool").status() == 204
    expect coop.editor.delete("/matches/{coop.derby}/photographers/{coop.bob.id}").status() == 204
  })
}
