# Notes

## Rules that must always hold
1. A client's fee goes only to pictures that client used in that month, in proportion to their weighted use. It goes to the cooperative only if its client has no use in that month and the treasurer has named it as unused.
2. In every settlement, payouts, recovered advances and the cooperative's share equal settled receipts to the cent.
3. My advance is recovered only from my earnings from its own match. After every settlement, no more stands recovered from me for a match than my advances for it, and nothing is given back twice.
4. If I'm in a pool I get my agreed share of it, and if I'm not, it neither takes from me nor gives to me.
5. No receipt is lost or paid out twice: each is either unsettled or counted whole in exactly one settlement. The amounts in a settlement's totals, payouts and statements never change.
6. Only I and the treasurer see my money, whether I'm a photographer or a client.
7. A token that has been replaced or revoked no longer signs anyone in, and that includes `ADMIN_TOKEN`.
8. I can revoke or replace my own token only if another treasurer can sign in. So neither leaves the cooperative with none, even if the reply is lost.
9. After a rework, my payouts and recovered advances for a match come to the same sum as if that month had been right the first time. Reworking a month in which nothing changed moves no money.
10. An overpayment is withheld once: all my `to_pay_cents`, less my latest `overpaid_cents`, equal all my `payout_cents`.
11. A picture that I've removed never comes back, and no new use or sale of it is accepted. Its id is never given to another.
12. Removing a picture leaves every other picture, every assignment and every pooling agreement as it was.
13. Repeating a saved write under its key, within a day, changes nothing.
14. A removed picture's earlier uses and sales go on earning, for whoever has its credit.

## Other rules
These are the ones that neither SPEC.md nor README.md gives.

### Fees and sales
- The service doesn't bill or refund. A fee counts once the treasurer records it as received, and a client has one for each month. A fee or a sale can be removed until it's settled.
- One fee, sale or advance is from 1 to 10,000,000,000 cents.

### Uses
- A front page weighs 20, a back page 12, an inside page 6, a web article 4, a social post 2 and a web thumbnail 1. Each report counts, even if it's like another, but uses in a month with no fee earn nothing.
- A client can report or withdraw a month's uses until its fee for that month is settled.
- A use can't be dated after today, in whichever time zone is furthest ahead.
- A use is compared with its match's date only as it's reported. So recorded uses and sales never block an editor's correction, but a match that's dated too late refuses reports until it's corrected.
- A key is looked at before a request's dates. So repeating a saved report gets its first reply even if the match has since moved, and a different request under a used key gets 409 `key_reused` ahead of `use_before_match`.
- Each copy of the server lets a client send 20,000 reports and withdrawals at once, and 20,000 more for each day that passes. Others get 429. A restart begins the count again.

### Settlements
- A month can be settled once it has ended in every time zone, and only if neither it nor a later one has been. Otherwise it gets its 409 before `unused_fees` is looked at. A settlement can't be undone.
- A settlement takes every unsettled receipt for its month or an earlier one, apart from the fees that it leaves waiting. So a late fee, or one whose client reported late, is paid out in the next settlement. It's still divided by its own month's uses, but to change those, the month to reopen is the one that it was settled in.
- A settlement uses the credits, pooling agreements and advances that are recorded when it's made. Old statements keep their amounts, but show a corrected caption, match name or date.
- The commission may be 0. It's rounded down, for each photographer at each match. Any other cent that doesn't divide goes to whichever picture or pool member lost the most by rounding, and then to the lowest id.

### Advances
- A fixture has repaid its coverage when all of its advances have been recovered. The report also shows what it earned, which may be more even while it's owing, since a teammate never repays my advance. What my part never covers stays outstanding.
- A rework doesn't recover an advance that was recorded after its month was settled. That's recovered only from what the new settlement adds.
- An excess is given back first, even if the same settlement makes the advance owed again. So a statement can show a payout of 5000 beside 900 still owed. What's given back is a payout like any other, so a negative part or an overpayment can use it up.

### Statements
- A photographer has no statement for a month in which they earned nothing and nothing of theirs was corrected or given back, even if they're overpaid. Only their last statement, and that month's payouts, then show the overpayment.
- If two reworked months' differences cancel out, the match or picture is still on the statement, with 0.

### Teams and pictures
- A pool has two or more of the match's photographers, with 1 to 1,000,000 shares each, and needn't have all of them. Their consent is got outside the service.
- A photographer can't be unassigned from a match while they have a place in its pool, or a picture there that hasn't been removed. Their advances and earnings don't prevent it, and what they still owe is recovered if they earn at that match again.
- Correcting a picture that was never recorded gets 404, even if the photographer that it names isn't assigned. Correcting a removed one needs an assigned photographer, even if only its caption changes.
- A removed picture is still in the lists of uses, receipts and allocations. Its client can withdraw a use, and the treasurer remove a sale, as for any picture.
- A caption has up to 2,000 characters, and the name of a match or an account up to 200. Neither can be blank.

### Accounts and tokens
- An account has one role, which never changes, and it's never deleted.
- A write that signed in just before its token ended may still be saved, even after waiting for a settlement. Tokens that a treasurer handed out for other accounts outlast the treasurer's own.
- A revocation from before `ADMIN_TOKEN` could be stopped doesn't stop it. If account 1 was handed a token back then, both work until its token is next replaced or revoked.
- If `ADMIN_TOKEN` is set to a token that was handed out, that token still signs in its own account once the setting has been stopped, until it's replaced or revoked in turn.

### What can be inferred of other people's money
- My own figures can imply someone else's. A pool's member can work out the pool's total, which in a pool of two shows what the other earned, and a picture's earnings can show what it was sold for.
- Uses, receipts and advances are each numbered in one series, so gaps in my own ids count everyone else's together. They don't show whose they are, or any amount.
