# Sideline Photo Royalties

This is an HTTP service, on Postgres, that works out what a cooperative of stadium photographers owes each of its members. Newspapers pay the cooperative a flat monthly fee, and other clients buy single pictures. The service divides each fee among the pictures that its client used, shares out what a team earned, and recovers travel advances. It keeps the books, and moves no money itself.

The sums that divide the money are proved, and the database checks what's saved. Nearly everything else is only tested, including who may see what. [A later section](#whats-proved-checked-and-tested) says just which is which.

## Running a month
1. An **editor** records the matches, who covers them, and their pictures.
2. Each **client** reports where it used pictures.
3. The **treasurer** records advances, fees and sales. Once the month has ended, they settle it, and send each photographer their `to_pay_cents`.
4. Each **photographer** reads their statement, and the treasurer sees which matches have repaid their advances.

To try that, you need Stet, Postgres 14 or later, curl and openssl. Run all of these commands in one shell, in the project's folder. The first ones start the server in the background, on a development database, and wait while it's built. If that takes over a few minutes, look in server.log.

```sh
export ADMIN_TOKEN=$(openssl rand -hex 16)
URL=http://127.0.0.1:8080
stet run > server.log 2>&1 &
until curl -sf $URL/healthz > /dev/null; do sleep 1; done
```

`ADMIN_TOKEN` signs in the first treasurer. The next commands take the empty service through November 2026.

```sh
send() {
  curl -s "$URL$3" -X "$2" -d "$4" -H "Content-Type: application/json" \
    -H "Authorization: Bearer $1" -H "Idempotency-Key: $(openssl rand -hex 16)"
  echo
}
token() { send $ADMIN_TOKEN POST /accounts/$1/token | cut -d'"' -f4; }

send $ADMIN_TOKEN POST /accounts '{"name":"Eve","role":"editor"}'        # {"id":2}
send $ADMIN_TOKEN POST /accounts '{"name":"Ann","role":"photographer"}'  # {"id":3}
send $ADMIN_TOKEN POST /accounts '{"name":"The Post","role":"client"}'   # {"id":4}
EVE=$(token 2) ANN=$(token 3) POST=$(token 4)

send $EVE POST /matches '{"name":"City v United","played_on":"2026-11-07"}'
send $EVE PUT /matches/1/photographers/3
send $EVE POST /pictures '{"match_id":1,"photographer_id":3,"caption":"The winning goal"}'
send $POST POST /uses '{"picture_id":1,"kind":"front_page","used_on":"2026-11-08"}'

send $ADMIN_TOKEN POST /advances '{"match_id":1,"photographer_id":3,"cents":12000}'
send $ADMIN_TOKEN POST /fees '{"client_id":4,"month":"2026-11","cents":50000}'
send $ADMIN_TOKEN POST /settlements '{"month":"2026-11","commission_basis_points":1000}'

send $ADMIN_TOKEN GET /settlements/2026-11/payouts  # "to_pay_cents":33000
send $ANN GET /photographers/3/statements/2026-11   # "recovered_cents":12000
send $ADMIN_TOKEN GET /coverage                     # "status":"repaid"
```

Amounts are whole cents. Ann's picture earned all of the Post's 50000. The cooperative kept 10% of that, 12000 repaid her advance, and she is to be sent the other 33000.

Stop the server with `kill $!`. The database keeps its rows, so to try again, first remove the folder that server.log names.

## How a month is settled
1. Each client's fee is divided among the pictures that client used in the fee's month, by weight. A single sale goes to its picture.
2. The cooperative's commission comes off what each photographer's pictures earned at each match.
3. If the match has a pooling agreement, its members' earnings are divided by their shares.
4. What a photographer then has is their **part** of the match. It repays their advances for that match, and the rest is their payout.

A fee is **waiting** while it's unsettled and its client has no use recorded in its month. A settlement leaves it unsettled, so the client can still report, and the treasurer can still remove it. If the treasurer knows that the client used nothing, they name the fee in `unused_fees`, and it goes to the cooperative, unless it has a use by then. An id there that isn't an unsettled fee for that month or an earlier one gets 400 `unknown_fee`. A settlement's `waiting_cents` is the fees up to its month that it left waiting, which are in none of its other totals.

NOTES.md has the finer rules.

## Routes
A list has `items`, up to 100 at a time, and a `next` to pass as `?after=`. Any write may have an `Idempotency-Key` header, which makes a retry safe for a day, and those marked * need one. "Own" means that the treasurer sees everyone's, and anyone else only theirs.

| Route | Who | Body or query |
|-|-|-|
| `POST /accounts` | Treasurer | `name`, and a `role` of `treasurer`, `editor`, `photographer` or `client` |
| `POST`, `DELETE /accounts/:id/token` | Treasurer | Replaces or revokes the token. Your own gets 409 `last_treasurer`, unless another treasurer can sign in. Repeating a replacement under its key gets 409 `already_done` |
| `GET /accounts` | Own, and editors see photographers' | |
| `POST /matches`, `PUT /matches/:id` | Editor | `name`, `played_on` |
| `GET /matches` | Any account | |
| `PUT`, `DELETE /matches/:id/photographers/:photographer_id` | Editor | Assigns or unassigns |
| `GET /assignments` | Treasurer, editor, the match's team | `?match_id`, `?photographer_id` |
| `PUT`, `DELETE /matches/:id/pool` | Editor | `members`, each with `photographer_id` and `shares` |
| `GET /matches/:id/pool` | Treasurer, editor, the match's team | |
| `POST /pictures`, `PUT /pictures/:id` | Editor | `match_id`, `photographer_id`, `caption` |
| `DELETE /pictures/:id` | Editor | Gives 204, even if it has been used or sold, or 404 if it's unknown or already removed |
| `GET /pictures`, `GET /pictures/:id` | Any account | `?match_id`, `?photographer_id` |
| `GET /weights` | Any account | The kinds of use, and their weights |
| `POST /uses`*, `DELETE /uses/:id` | Client | `picture_id`, `kind`, `used_on`. More than a day before the picture's match gets 400 `use_before_match` |
| `GET /uses` | Own | `?client_id`, `?month` |
| `POST /fees` | Treasurer | `client_id`, `month`, `cents` |
| `POST /sales`* | Treasurer | `client_id`, `month`, `picture_id`, `cents`. A month that hasn't begun in any time zone gets 400 `future_month` |
| `DELETE /receipts/:id` | Treasurer | Removes a fee or a sale |
| `GET /receipts` | Own | `?client_id`, `?month`, and `?waiting` of `true` for just the waiting fees or `false` for the rest |
| `GET /receipts/:id/allocations` | Own | What each picture got of it |
| `POST /advances`*, `DELETE /advances/:id` | Treasurer | `match_id`, `photographer_id`, `cents` |
| `GET /advances` | Own | `?match_id`, `?photographer_id` |
| `POST /settlements` | Treasurer | `month`, `commission_basis_points` (1500 is 15%), and optionally `unused_fees`, a list of receipt ids |
| `POST /settlements/:month/reopen` | Treasurer | Gives 204, even if it's already reopened, or 404 if it has no settlement |
| `GET /settlements`, `GET /settlements/:month/payouts` | Treasurer | The totals, with `reopened` and `reworked`, and whom to pay |
| `GET /photographers/:id/statements`, and with `/:month` | Own | By month, and then by match and picture |
| `GET /coverage` | Treasurer | `?status` of `repaid`, `owing` or `no_advance` |
| `GET /healthz` | Anyone | |

## Putting mistakes right
### A settled month
To put a settled month right, the treasurer **reopens** it. Clients can then report and withdraw uses for the fees that were settled in it, though withdrawing the last use of a fee that's divided among pictures gets 409 `last_use`. The next settlement **reworks** every reopened month, lists them in `reworked`, and closes them:

1. The month's receipts are worked out again at its own commission rate, by the uses, credits and agreements as they now stand.
2. The differences from what has been counted for it so far are added to the new settlement, so any figure there but `receipts_cents` and `waiting_cents` may be negative. Earlier settlements and statements stay as they were, and a receipt's allocations show its latest division.
3. A statement's `correction_cents` is how much that changed the photographer's part of a match.

If a photographer's part of a match is negative with its corrections, it's taken back in this order:

1. Whatever the corrected months couldn't have recovered of their advance is owed again. Each of their earlier statements with that match sets a **limit**: their advances at that time, plus their parts from all later months as now corrected, including the new one. What stands recovered beyond the lowest limit is owed again, as far as the negative part goes.
2. The rest is a negative payout, up to their earlier payouts for that match.
3. Anything left makes more of their advance owed again.

### An advance
The treasurer can remove any advance. If more has been recovered than the photographer's remaining advances for that match, the coverage report leaves that excess out, and the next settlement first **gives it back**, as a negative `recovered_cents` and an equal payout. That needs no reopening, isn't in `correction_cents`, and gives them a statement even if they earned nothing. To mend a mistyped advance, record the right one and remove the wrong one before the next settlement.

### An overpayment
Nobody sends money back. The treasurer transfers **`to_pay_cents`**, which is a photographer's payout less what they were overpaid before. If that's negative, nothing is paid, and it's the `overpaid_cents` that's withheld from their later payouts, for any match.

### A picture
An editor can **remove** a picture, for good. Nobody can then look it up, report a use of it or record a sale of it, and it doesn't keep its photographer assigned. Any uses and sales that it already had still stand, so its photographer is paid for those, and sees it on their statements. An editor can still correct it, and settlements and reworks then follow its new credit.

## What's proved, checked and tested
### Proved
These are proved of working out a month, whether it's new or reworked (`reckon` in src/reckoning.stet):
- A fee goes whole to the pictures that were found as used for it. Each is paid once, within a cent of its weighted share.
- A fee with no use found goes to the cooperative if it's marked as unused. Otherwise all of it waits.
- The photographers' parts and the cooperative's share equal receipts, less the waiting fees, to the cent.
- Each photographer is credited with just what their own pictures earned. The parts and the commission for a match equal what that match's pictures earned.
- Each member of a pool gets within a cent of their agreed share of it. Someone outside a pool neither gives to it nor gets from it.

These are proved of reworking a month (`differences` in src/reworking.stet):
- A correction brings a photographer's part of a match to what it would be if the month were settled now. If their part hasn't changed, it's 0.
- A rework only moves money between photographers and the cooperative. It makes and loses no cent, provided that the month's earlier figures added up.

These are proved of paying (`draw_up` in src/paying.stet, and `withhold` in src/withholding.stet):
- A photographer has at most one **line** for each match. Its payout and recovered advance come to their own part of that match, with any corrections. No cent is made or lost.
- Whatever was recovered beyond their advances for that match is given back first, even if they earned nothing. No line leaves more recovered than they were advanced, so nothing is left to give back twice.
- If their part is positive, it first repays what they owe for that match, and the rest is their payout.
- If it's negative, it's taken back in [the order above](#a-settled-month). No payout is taken back while more stands recovered than an earlier statement's limit, and never more than they were paid for that match.
- A photographer is sent their payout less any earlier overpayment. If that's negative, they're sent nothing and are overpaid by that much. Nobody is sent more than their payout.

It's also proved that no route is set to ignore its `Idempotency-Key` (`add_routes` in src/main.stet). What a repeat then does is only tested.

The proofs leave these to the checks and tests below:
- **Finding the records:** the receipts, uses, credits, agreements, advances, earlier statements, payouts and overpayments, and who has repaid too much. The proofs suppose that those are right, and that none is listed twice. If a picture's photographer is missing from them, the settlement fails and saves nothing.
- **Passing each step's answer to the next, saving it and showing it.** So no reply is proved.
- **How a statement breaks a payout down:** by picture, and into earnings, pool figures and `correction_cents`.

### Checked by the database
The database checks these at run time, whichever program writes to it (src/database/rules.stet):
- A settlement's totals add up, and match its receipts and lines. Its unused money is just fees that have no use, and that it records the treasurer as having named, less what its reworks gave to pictures.
- A settled receipt is divided whole among exactly the pictures that its client used or bought, each within a cent of what the recorded weights give it. The uses may differ while its month is reopened, but a divided fee always keeps one.
- A line's earnings are the allocations of its own match and photographer, its correction is what reworking added to its part, and each match's pool pays out what went into it.
- After a settlement, no more stands recovered from anyone for any match than their advances for it.
- As a month is settled or reworked, what's counted for it has to agree with its own commission rate, and with the pictures' credits and the pooling agreements as they then stand. A settlement leaves no month reopened.
- Nobody is paid for a match while they still owe for it, apart from what's given back. No more is taken back than was paid or recovered for it, and it's taken in the order above.
- What's to pay and what's overpaid follow from the photographer's payout and their previous overpayment.
- What has been settled isn't edited, deleted or added to.
- A removed picture isn't deleted or listed again, and gets no new use or sale. Every other picture's photographer is assigned to its match.

Months that were settled before these checks existed weren't compared with their credits, rate, agreements, advances or unused fees. They can be reopened like any other.

### Only tested
- src/model.tests plays generated histories of reports, payments, advances, pools, assignments, corrections, removals, reopenings and settlements, and compares what each person is shown with plain books. That tests which receipts a settlement takes, which ids it accepts as unused fees, the saved `waiting_cents`, the list of waiting fees, who gets a spare cent, which months a settlement reworks, statements and the coverage report.
- A photographer who only loses someone else's sales in a rework is sent, and owes, what they would have all along. src/recovery.tests plays generated months with the mistake and without.
- A use or a sale with an impossible date is refused. src/dates.tests tries generated dates.
- A removed picture can't be looked up, its earlier uses and sales are still paid for by its latest credit, and removing it changes no other picture, assignment or agreement. src/removal.tests has the cases, and the generated histories cover these too.
- Each person sees and does only what their role allows. src/access.tests tries each route as each role, though it can't judge `GET /receipts` or `GET /uses`. src/privacy.tests covers those too: it changes one person's money, and expects the same replies and refusals for other clients, teammates, editors and strangers. src/editors.tests plays generated histories with their money and without, and expects an editor's writes to get the same replies. Neither compares timing, and NOTES.md lists what can still be inferred.
- An ended token signs nobody in, and some treasurer always can sign in. src/tokens.tests plays generated histories of replacements, lost replies, revocations and restarts, and test/admin_token.py tries two copies, a changed setting and the recovery above.
- Retries, crashes and races with a settlement, a rework or a removal lose nothing and count nothing twice. src/repeats.tests repeats each write under its key, and expects no row to change.
- The built server copes with a large month. test/busy_month.py settles and reworks 100,000 uses on the built server, and gives back 2,000 advances. slow/limits.py, which the gate doesn't run, settles a pool of 1,400.
- The month at the top of this page gives the replies in its comments. test/readme_month.py runs it.

## Running it on your own database
Keep an `ADMIN_TOKEN` of at least 16 bytes in the environment, and name the database in `DATABASE_URL`. Copies of the server can share one database.

    stet build
    DATABASE_URL=postgres://localhost/royalties tmp/main

`ADMIN_TOKEN` signs in the first treasurer, account 1, until that account's token is replaced or revoked. From then on it gets 401, whatever it's set to, though the server still needs it to start. The server listens on `HOST` and `PORT`, which are 127.0.0.1 and 8080 by default, and `HOSTS` lists the names that it answers to.

### Upgrading
A new build upgrades the database as it starts. Stop every copy of the older build first. An older build won't start on an upgraded database, and a copy that's left running goes wrong in these ways:
- One from before `ADMIN_TOKEN` could be revoked would go on accepting it.
- One from before months could be reopened can't settle any earnings, and would show a reworked receipt's differences as its allocations.
- One from before pictures could be removed would go on listing them, and can't settle one whose photographer has been unassigned.
- One from before advances could be given back can't settle while any is due back, and ignores the key when it hands out a token.

### Lost tokens
**If the reply with a new token is lost,** that token can't be shown again. Repeat the request under the same `Idempotency-Key`. A 201 has the token. A 409 `already_done` means that the first request was saved and the old token has ended, so send it again under a new key. If the token was your own, the repeat gets 401, and another treasurer has to hand you one. That's why you can replace your own only while another treasurer can sign in.

**If every treasurer's token is lost,** whoever runs the database can let `ADMIN_TOKEN` in again. First restart every copy with a new `ADMIN_TOKEN`, or whoever knows the old one gets back in too. Then run this, which also ends any token that was handed out for account 1:

```sql
update account set accepts_admin_token = true, token_hash = null where id = 1;
```

## Limits
- A settlement can't be previewed, and a mistyped commission can't be put right, since a rework keeps its month's rate.
- A fee that was settled too small can't be topped up or removed, even with its month reopened.
- A use of a removed picture can't be reported, even if it ran before the removal. The fee goes to the client's other pictures.
- A client can't say that its month is complete, and nothing warns the treasurer of one that's only partly reported. One use ends a fee's wait, and the fee is then divided among the pictures reported so far.
- A pooling agreement has no starting month, so a rework applies today's to the old month.
- A month is reopened for all of its clients at once. A use that one withdraws is gone for good, and the treasurer can't withdraw one that it adds.
- No route closes a reopened month, or reworks only some. If more are reopened than can be reworked in 10 minutes, every settlement gets 503.
- There's no list of who is overpaid. Nothing writes an overpayment off, and it comes back only if its photographer is paid again.
- `GET /accounts` doesn't show who has a token, or who handed it out. So when a treasurer leaves, replace any token that they may have kept. A treasurer who has lost theirs still counts as able to sign in.
- `GET /healthz` doesn't ask the database, so it says `ok` even while that's down.

### Large months
A settlement takes 10 to 15 seconds for each 100,000 pairs of a client and a picture. Other writes may wait for it meanwhile, for up to two minutes, so settle a larger month than about 600,000 pairs when nobody is writing. While others are writing it may have to start again, which can make it three times as slow, or six times straight after another settlement.

Reworking an unchanged month adds 2 to 5 seconds for each 100,000 of its pairs, and one of 1,000,000 pairs took 47 seconds. If every picture's credit has changed, allow 25 seconds for each 100,000, or three times that while clients are reporting. A reopening can't be undone, and a settlement has 10 minutes in all, so spread very large reworks over several settlements.

## Where to start in the code
- src/settlements/settling.stet has the steps of a settlement, in order.
- src/access.stet says who may reach which rows.
- src/database/tables.sql and src/database/rules.stet have today's tables and rules. src/database.stet lists the migrations that led to them.
- The tests share their helpers. src/scene.tests sets a scene up, src/shown.tests reads replies, and src/races.tests makes requests overlap. src/model/plain.tests has the plain books.
