// The treasurer adds accounts.
import json { Json }
import server/db { Tx }
import server/http { Created }
import server/row
import server/verbs { Verbs }
import ./access { Role, Treasurer }
import ./wire { Added, Name }

pub fn add_routes(edit router: http.Router<Text>) { router.change("POST /accounts", add_account) }

data NewAccount is Json { name: Name, role: Role }

fn add_account(treasurer: Treasurer, edit tx: Tx, new: NewAccount) -> Created<Added> {
  Created(row.required(tx.execute_one<Added>("""
    insert into {access.accounts_to_change(treasurer)} (name, role) values ({new.name}, {new.role})
    returning id
    """)))
}
