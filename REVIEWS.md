# Reviews

## 2027-01-07, of 091e5c3
**No bug found.**

### What was tried
All of it was on the built server, with Postgres 15.
- **Money.** 60 random histories of 700 steps were compared with a separate model in Python: each reply's status, and the totals, statements, payouts, allocations and coverage. They had 1,487 settlements, with ties, amounts from 1 cent to the largest, late and unused fees, pools, advances, removals and repeated reworks. Nothing differed.
- **Odd input.** NUL, emoji and blank names, years 0 to 10000, ids beyond 64 bits, fractional cents, repeated fields, another list's `after`, and a reused `Idempotency-Key`. None got a 500. Lists and statements were read as each role and as a stranger, and showed nobody else's money.
- **Two at once, on two copies.** Withdrawing a fee's last two uses, removing a picture while it's corrected and reported, unassigning while a picture is added, one sale sent twice, and two treasurers revoking each other. Also a settlement while 50 clients reported, and one killed midway and then sent twice at once. Each kept the rules.
- **Size.** 20,000 sales settled in 6 s, one fee over 50,000 pictures with a pool of 300 in 3 s, and 1,000,000 pairs of a client and a picture in 58 s. Reworking that last month unchanged took 47 s, where README.md suggests 20. Stale database statistics made no difference that mattered.

### For the owner to decide
Each of these follows README.md or NOTES.md, and each was seen to hurt someone. Amounts are cents, and the commission is 10% unless it's given.

1. **Removing a miscredited picture leaves its money with the wrong photographer.** Bob's picture is recorded as Ann's, and a sale of it for 50,000 is settled. The editor removes it and records it again as Bob's. A rework then moves nothing: Ann keeps 45,000, and neither the credit nor the sale can be changed. With a fee it's the same until the client reports the new picture and withdraws the old. The editor gets no warning. Should a removed picture's credit be correctable?
2. **A mistaken advance can't be given back once it's recovered.** Ann's advance of 12,000 is typed as 120,000, and her whole part of 45,000 is recovered. Removing it gets 409, even with the month reopened and the right advance recorded, and a rework pays her nothing. She is 33,000 short. Should a rework put advances right too?
3. **Nor can a mistaken commission.** Settling a fee of 50,000 at 10000 basis points, for 1000, pays Ann 0. A rework keeps that rate, so she never gets her 45,000. Should the treasurer be able to preview a settlement, or to rework at another rate?
4. **A picture that was published and then removed can't be reported.** The Post runs Ann's picture on its front page, and the editor removes it before the Post reports. The report gets 400, and 45,000 of the Post's 50,000 goes to Bob for one thumbnail. The ticket asks for the refusal. Is it meant for a picture that has already run?
5. **A rework applies today's pool to an old month.** Ann is paid 45,000 for September. The match is then pooled equally with Bob, for later earnings. Reopening September, for any reason, moves 22,500 to Bob. Should an agreement have a starting month?
6. **One report ends a fee's wait.** If the Post has reported just Bob's thumbnail when the month is settled, he gets all 45,000, and its next report gets 409. Reopening puts it right, but nothing tells the treasurer to. Should a client say when its month is complete?
7. **An overpayment may never come back.** After a rework moved 45,000 from Ann to Bob, the cooperative had paid it twice. Ann earned nothing the next month, so that month's payouts didn't show her debt. Should the treasurer have a list of who is overpaid?
8. **A treasurer who leaves can keep a way in.** One adds a second treasurer's account and keeps its token, which still reads the books after their own is revoked. `GET /accounts` doesn't show who has a token, or who handed it out. Should it?
9. **Reopening too much stops every settlement.** Twelve months of 500,000 pairs were reopened, and every picture's credit changed. Settling the next month got 503 after 10 minutes, and so did the retry, with all twelve still reopened. No route closes a month, or reworks only some. It takes an extreme case: with nothing changed, the same twelve took 60 s. Should a reopening be undoable?
