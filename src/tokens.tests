// Plays generated histories of replaced and revoked tokens. After each step, every token that there
// has ever been signs in, with its account's role, just if it hasn't been replaced or revoked.
import keys
import server/scenarios { TestClient, kill, start }
import ./scene { add_person, treasurer, with_new_key, with_server, with_token }

with scenarios, Keys, keys.KeyChecks = scene.fake_keys()

// Accounts 1 to 3 are treasurers', and 4 is an editor's.
type Account = Int where 1 <= it <= 4
const editor = 4

// `by` chooses one of the treasurers who can sign in, by counting around them.
type Pick = Int where 0 <= it < 6
type Step = replace(Account, by: Pick, is_lost: Bool) | revoke(Account, by: Pick) | restart

data Token { account: Int, api: TestClient, is_live: Bool = true }

fn treasurers(tokens: [Token]) -> List<Token> {
  tokens.filter(token => token.is_live and token.account != editor)
}

fn is_only_treasurer(tokens: [Token], account: Account) -> Bool {
  treasurers(tokens).all(token => token.account == account)
}

fn sender(tokens: [Token], by: Pick) -> Token {
  able = treasurers(tokens)
  able[by % able.size]
}

fn end_tokens(edit tokens: List<Token>, account: Account) {
  for edit token in tokens {
    if token.account == account { token.is_live = false }
  }
}

fn play(edit tokens: List<Token>, step: Step) {
  match step {
    :replace(account, by, is_lost) => {
      own = sender(tokens, by)
      (keyed, is_own) = (with_new_key(own.api), own.account == account)
      reply = keyed.post("/accounts/{account}/token", "")
      if is_only_treasurer(tokens, account) {
        expect reply.status() == 409 and reply.text_at("code") == "last_treasurer"
        return
      }

      expect reply.status() == 201
      expect keyed.post("/accounts/{account}/token", "").status() == if is_own { 401 } else { 409 }
      end_tokens(edit tokens, account)
      api = with_token("token {tokens.size}", reply.text_at("token"))
      tokens.push(Token { account, api, is_live: not is_lost })

      // Nobody has a token whose reply was lost, so someone has to be able to hand out another.
      if is_lost { play(edit tokens, :replace(account, by, false)) }
    }
    :revoke(account, by) => {
      reply = sender(tokens, by).api.delete("/accounts/{account}/token")
      if is_only_treasurer(tokens, account) {
        expect reply.status() == 409 and reply.text_at("code") == "last_treasurer"
      } else {
        expect reply.status() == 204
        end_tokens(edit tokens, account)
      }
    }
    :restart => {
      kill()
      start([])
    }
  }
}

test "only an account's latest token signs in, and some treasurer always can" (
  history: [Step; 12],
) {
  set_time_limit(120s)
  with_server(() => {
    var tokens: List<Token> = [Token { account: 1, api: treasurer() }]
    tokens.push(Token { account: 2, api: add_person("tess", :treasurer).api })
    _ = scene.added(treasurer().post("/accounts", `{"name":"Tom","role":"treasurer"}`))
    tokens.push(Token { account: editor, api: add_person("eve", :editor).api })
    for step in history {
      play(edit tokens, step)
      for token in tokens {
        expect token.api.get("/settlements").status()
          == if not token.is_live { 401 } else if token.account == editor { 403 } else { 200 }
      }
    }
  })
}
