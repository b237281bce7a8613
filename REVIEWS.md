# Reviews
Each describes the build that it names. The token bug, and questions 1, 2, 11 and 12, have since been mended. The owner kept the other answers, and README.md lists them as limits.

## 2027-01-07, of 091e5c3
**No bug found.**

### What was tried
All of it was on the built server, with Postgres 15.
- **Money.** 60 random histories of 700 steps were compared with a separate model in Python: each reply's status, and the totals, statements, payouts, allocations and coverage. They had 1,487 settlements, with ties, amounts from 1 cent to the largest, late and unused fees, pools, advances, removals and repeated reworks. Nothing differed.
- **Odd input.** NUL, emoji and blank names, years 0 to 10000, ids beyond 64 bits, fractional cents, repeated fields, another list's `after`, and a reused `Idempotency-Key`. None got a 500. Lists and statements were read as each role and as a stranger, and showed nobody else's money.
- **Two at once, on two copies.** Withdrawing a fee's last two uses, removing a picture while it's corrected and reported, unassigning while a picture is added, one sale sent twice, and two treasurers revoking each other. Also a settlement while 50 clients reported, and one killed midway and then sent twice at once. Each kept the rules.
- **Size.** 20,000 sales settled in 6 s, one fee over 50,000 pictures with a pool of 300 in 3 s, and 1,000,000 pairs of a client and a picture in 58 s. Reworking that last month unchanged took 47 s, where README.md suggests 20. Stale database statistics made no difference that mattered.

### For the owner to decide
Each of these follows README.md or NOTES.md, and each was seen to hurt someone. Amounts are cents, and the commission is 10% unless it's given.

1. **Removing a miscredited picture leaves its money with the wrong photographer.** Bob's picture is recorded as Ann's, and a sale of it for 50,000 is settled. The editor removes it and records it again as Bob's. A rework then moves nothing: Ann keeps 45,000, and neither the credit nor the sale can be changed. With a fee it's the same until the client reports the new picture and withdraws the old. The editor gets no warning. Should a removed picture's credit be correctable?
2. **A mistaken advance can't be given back once it's recovered.** Ann's advance of 12,000 is typed as 120,000, and her whole part of 45,000 is recovered. Removing it gets 409, even with the month reopened and the right advance recorded, and a rework pays her nothing. She is 33,000 short. Should a rework put advances right too?
3. **Nor can a mistaken commission.** Settling a fee of 50,000 at 10000 basis points, for 1000, pays Ann 0. A rework keeps that rate, so she never gets her 45,000. Should the treasurer be able to preview a settlement, or to rework at another rate?
4. **A picture that was published and then removed can't be reported.** The Post runs Ann's picture on its front page, and the editor removes it before the Post reports. The report gets 400, and 45,000 of the Post's 50,000 goes to Bob for one thumbnail. The ticket asks for the refusal. Is it meant for a picture that has already run?
5. **A rework applies today's pool to an old month.** Ann is paid 45,000 for September. The match is then pooled equally with Bob, for later earnings. Reopening September, for any reason, moves 22,500 to Bob. Should an agreement have a starting month?
6. **One report ends a fee's wait.** If the Post has reported just Bob's thumbnail when the month is settled, he gets all 45,000, and its next report gets 409. Reopening puts it right, but nothing tells the treasurer to. Should a client say when its month is complete?
7. **An overpayment may never come back.** After a rework moved 45,000 from Ann to Bob, the cooperative had paid it twice. Ann earned nothing the next month, so that month's payouts didn't show her debt. Should the treasurer have a list of who is overpaid?
8. **A treasurer who leaves can keep a way in.** One adds a second treasurer's account and keeps its token, which still reads the books after their own is revoked. `GET /accounts` doesn't show who has a token, or who handed it out. Should it?
9. **Reopening too much stops every settlement.** Twelve months of 500,000 pairs were reopened, and every picture's credit changed. Settling the next month got 503 after 10 minutes, and so did the retry, with all twelve still reopened. No route closes a month, or reworks only some. It takes an extreme case: with nothing changed, the same twelve took 60 s. Should a reopening be undoable?

## 2027-01-07, a second review, of cf69ac2
**One bug found.** It looked where the review above didn't.

### The bug: handing out a token isn't safe to retry, and can lock out the only treasurer
README.md says "Any write may have an `Idempotency-Key` header, which makes a retry safe for a day". Neither it nor NOTES.md makes an exception. Every other write kept that promise, but `POST /accounts/:id/token` didn't.

**The treasurer's own token**
- **Input.** With account 1 as the only treasurer, send `POST /accounts/1/token` with `ADMIN_TOKEN` and a key. Close the connection 0.3 s later, without reading the reply. Send the same request again, with the same key.
- **Right answer.** The treasurer ends up with a token that works, since the retry is said to be safe. README.md also lists as tested that "some treasurer always can" sign in.
- **What it did.** The retry got 401, and so did `GET /settlements`, even after a restart. Nobody had the new token, so nobody could record money, settle or hand out tokens. It took README.md's `update` on the database to get back in.

**Someone else's token**
- **Input.** The treasurer sends `POST /accounts/6/token`, for a client, twice with one key.
- **Right answer.** The repeat changes nothing, so the first reply's token still signs in. The treasurer asked for one replacement.
- **What it did.** Both got 201, with different tokens, and the first token then got 401. So if a request and its retry overlap, the treasurer can hand out a token that's already dead. Of 200 pairs sent at once, the second request's token was the dead one in 75.

A comment in src/accounts.stet shows that a new token for each retry is deliberate, but users aren't told, and it doesn't allow for replacing one's own. Rule 7 also bears on the first case, since the retry comes with a replaced token.

### What else was tried
All of it was on built servers, with Postgres 15, and none of it broke a rule.
- **Upgrades and a restore.** Ten random histories of eight months began on 4972d50. Half went through 29b88e6, d77a156, 552b200 and ff3c571, and half straight to today's build. Each was then restored from `pg_dump`, and had every earlier month reworked. No upgrade or restore changed a figure, and each ended just as the same history did on today's build alone. Upgrading 24 settled months, with 600,000 uses, took 9 s, and lists and statements then took under 0.1 s.
- **Repeats and lost connections.** Each write was sent twice with one key. Then 1,116 writes, with twelve settlements, were retried while the database's connections were cut about three times a second. There were 328 replies of 503, and nothing was lost or counted twice. A settlement whose caller hung up three times was saved once.
- **Waiting for a settlement.** 200,000 pairs were settled, with a rework, while 50 clients reported, an editor changed credits and the treasurer revoked a token. Writes waited up to 13 s, reads under 0.1 s, and none got a 5xx.
- **Other shapes of month.** 40,000 uses and 3,000 sales, all sent over HTTP after a tiny first month, settled in 3 s. A statement of 60,000 pictures with the longest captions took 0.9 s. A client with 5,000 sales in a month could still report in 0.04 s.

### For the owner to decide
These go on from the nine above, with the same units. Each was seen, and none breaks a written rule.

10. **A fee that was settled too small can't be topped up.** The Post's 50,000 is typed as 5,000, or it pays 5,000 first, and the month is settled. Even with the month reopened, removing the fee gets 409, and so does recording the other 45,000. Ann gets 4,500 of her 45,000. Should a month take a second payment?
11. **After a rework, another match's payout can make good an advance.** Ann is paid 9,000 for match 1, and is then advanced 9,000 for it. October recovers that from a picture that's really Bob's. The rework leaves the advance recovered, takes back her earlier payout, and withholds it from her 9,000 for match 2. So she's sent 9,000 in all, and match 1 is `repaid`. Had October been right at first, she'd be sent 18,000, and it would be `owing`. The reopening ticket asks for this order, but SPEC.md means an advance to cost her only its own match's earnings. Should a rework first undo what that month recovered?
12. **A mistyped year moves money with no warning.** The Post dates Ann's front page 2025-09-06, a year before the match, and gets 201. Its whole September fee then goes to Bob's one thumbnail, and pays him 45,000. A sale typed for 2062-09 is left out of September's settlement, and isn't shown as waiting. Both can be put right if someone notices. Should a use before its match, or a sale for a month that hasn't begun, be refused?
13. **Reopening lets every client rewrite its month.** Once September is reopened, for any reason, the Post can report Bob's thumbnail and withdraw Ann's front page. The rework then moves 45,000 from Ann to Bob. The withdrawn use is gone for good, and the treasurer gets 403 for withdrawing the new one. Should a month be reopened for one client at a time?
14. **`GET /healthz` says `ok` without the database.** With the database unreachable for 15 s, it gave 200 while `GET /accounts` got 503. A monitor wouldn't notice, and a load balancer would go on using that copy. Should it ask the database?
