// An editor has no money, and may see nobody's. So each history is played twice, with its money and
// without, and the editor has to be sent the same replies.
import keys
import server/scenarios { Reply }
import ./scene { Coop, Person, add_coop, add_person, added, picture_json, with_server }

with scenarios, Keys, keys.KeyChecks = scene.fake_keys()

// Ann or Bob, at the derby or the final.
data Seat { is_ann: Bool, is_derby: Bool }

type Amount = Int where 1 <= it <= 1000

// The picture that earns, and that's corrected or removed, starts as Ann's at the derby.
type Edit =
  | assign(Seat)
  | unassign(Seat)
  | add_picture(Seat)
  | correct_credit(Seat)
  | remove_picture
  | correct_match(is_derby: Bool)
  | pool(is_derby: Bool, anns_shares: Amount)
  | end_pool(is_derby: Bool)

type Money = advance(Seat, Amount) | sale(Amount) | fee(Amount) | settle | rework
type Step = editor(Edit) | money(Money)

data World {
  coop: Coop,
  client: Person,
  picture: Int,
  months_settled: Int = 0,
  is_removed: Bool = false,
}

fn World.match_id(self, is_derby: Bool) -> Int {
  if is_derby { @coop.derby } else { @coop.final }
}

fn World.person(self, seat: Seat) -> read Person {
  if seat.is_ann { @coop.ann } else { @coop.bob }
}

fn World.assignment(self, seat: Seat) -> Text {
  "/matches/{@match_id(seat.is_derby)}/photographers/{@person(seat).id}"
}

fn World.picture_at(self, seat: Seat) -> Text {
  picture_json(@match_id(seat.is_derby), @person(seat).id)
}

fn World.send(self, change: Edit) -> Reply {
  match change {
    :assign(seat) => @coop.editor.put(@assignment(seat), "")
    :unassign(seat) => @coop.editor.delete(@assignment(seat))
    :add_picture(seat) => @coop.editor.post("/pictures", @picture_at(seat))
    :correct_credit(seat) => @coop.editor.put("/pictures/{@picture}", @picture_at(seat))
    :remove_picture => @coop.editor.delete("/pictures/{@picture}")
    :correct_match(is_derby) => @coop.editor.put(
      "/matches/{@match_id(is_derby)}",
      `{"name":"Replay","played_on":"2000-01-09"}`,
    )
    :pool(is_derby, anns_shares) =>
      @coop.set_pool(@match_id(is_derby), [(@coop.ann.id, anns_shares), (@coop.bob.id, 1)])
    :end_pool(is_derby) => @coop.editor.delete("/matches/{@match_id(is_derby)}/pool")
  }
}

fn World.record(edit self, money: Money) {
  month = "{2000 + @months_settled}-01"
  picture_status = if @is_removed { 400 } else { 201 }
  match money {
    :advance(seat, cents) => {
      expect scene.advance(@match_id(seat.is_derby), @person(seat), cents).status() is 201 | 400
    }
    :sale(cents) => expect scene.buy(@client, @picture, month, cents).status() == picture_status
    :fee(cents) => {
      expect scene.report(@client, @picture, "front_page", "{month}-10").status() == picture_status
      expect scene.pay_fee(@client, month, cents).status() is 201 | 409
    }
    :settle => {
      expect scene.settle(month).status() == 201
      @months_settled += 1
    }
    :rework => {
      for earlier in 0..@months_settled {
        expect scene.reopen("{2000 + earlier}-01").status() == 204
      }

      @record(:settle)
    }
  }
}

// Ends the pools, and tries to unassign everyone and to remove and correct the picture, to meet any
// refusal that money would cause.
fn clearing_up() -> List<Edit> {
  var edits: List<Edit> = [:end_pool(true), :end_pool(false)]
  for is_derby in [true, false] {
    elsewhere = Seat { is_ann: true, is_derby: not is_derby }
    edits.extend([Edit.assign(elsewhere), Edit.correct_credit(elsewhere)])
    for is_ann in [true, false] { edits.push(:unassign(Seat { is_ann, is_derby })) }
  }

  anns = Seat { is_ann: true, is_derby: true }
  edits.extend([Edit.remove_picture, Edit.correct_credit(anns), Edit.unassign(anns)])
  edits
}

fn editors_replies(history: [Step]) -> List<Text> {
  var replies = List<Text>()
  with_server(() => {
    coop = add_coop(played_on: "2000-01-08")
    picture = coop.add_picture(coop.derby, coop.ann)
    var world = World { coop, client: add_person("post", :client), picture }
    for step in history + clearing_up().map(change => Step.editor(change)) {
      match step {
        :money(money) => world.record(money)
        :editor(change) => {
          reply = world.send(change)
          if change is :remove_picture { world.is_removed = true }
          replies.push("{change}: {reply.status()} {reply.body}")
          replies.push(world.coop.editor.get("/assignments").body)
          replies.push(world.coop.editor.get("/pictures").body)
        }
      }
    }
  })

  replies
}

test "what an editor is told doesn't depend on anyone's money" (history: [Step; 16]) {
  set_time_limit(120s)
  without_money = editors_replies(history.filter(step => step is :editor(_)))
  for at, reply in editors_replies(history) { expect reply == without_money[at] }
}
