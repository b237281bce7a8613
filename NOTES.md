# Notes

## Open questions
SPEC.md is silent on these. Each has the answer that the program gives today.

- **Does the cooperative take a commission?** SPEC.md names "the cooperative's share" but no rate. The treasurer states one with each settlement, and it may be 0. It comes off what pictures earned, so a fee still goes whole to its pictures first.
- **What does each kind of use weigh?** A front page 20, a back page 12, an inside page 6, a web article 4, a social post 2 and a web thumbnail 1.
- **Whose earnings repay an advance?** Only those of the photographer who got it, from that match, after commission and pooling. A teammate never repays it, and what the match never earns stays outstanding.
- **When has a fixture repaid its coverage?** When all of its advances have been recovered. The report also shows what it earned, for a treasurer who'd rather compare that.
- **Who makes a pooling agreement, and from when does it count?** An editor records it, and the photographers' consent is got outside the service. A settlement uses the agreement that stands when it's made.

## Rules that must always hold
1. A client's fee goes only to pictures that client used in that month, in proportion to their weighted use, or to the cooperative if it used none.
2. Payouts, recovered advances and the cooperative's share equal receipts to the cent.
3. My advance is recovered only from my earnings from its own match, and never more than I was advanced.
4. If I'm in a pool I get my agreed share of it, and if I'm not, it neither takes from me nor gives to me.
5. No receipt is paid out twice, and a settled month never changes.
6. Only I and the treasurer see my money, whether I'm a photographer or a client.
