# Notes

## Open questions
- **Must a line settle if it only does so from exactly its start values?** Here it may fail, since the passes that find a cycle give its end values that no sweep would. Take 2,000 totals whose term is 2 if the last is 0 or 4,000, and else 3 below that and 1 above. One sweep settles it, but here it swings between 2,000 and 6,000. Short lines fail this way as often as long ones. The alternative is to go back to the start values once the order is known. Then either some changes wouldn't count toward the limit, or values that only grow would need a higher one.

## Rules that must always hold
1. I get the same answer, or the same failure, whatever was requested before.
2. An answer is what my rule gives from the answers that it asks for.
3. An ordinary attribute is completed at most once at each node.
4. Nothing is computed unless my request needs it.
5. An undeclared cycle is reported with exactly the nodes and attributes on it, in order.
6. A circular attribute settles or fails at its limit. I never see a value that was still changing.
7. No tree is too deep.
8. A line of totals that a few sweeps settle doesn't fail for being long. Each may combine a few of those before it with a term that depends on the line's end.

## Other rules
- Going over the limit is a failure, and gives no value.
- The limit counts the changes at one slot, and not rounds.
- An ordinary attribute on a cycle of circular ones is an undeclared cycle.
- A slot that only an unsettled value asked for is needed, and its failure is passed on.
- A slot that reads a whole cycle isn't run again after each change in it.
- An undeclared cycle's chain leaves out the slots that only lead to it. It starts at its lowest node, and there at the attribute that's declared first.
- An unsettled cycle's chain starts at the slot that went over its limit, and is a shortest cycle through it. That counts every request that was made in computing that slot, even by a rule that's still waiting, but not those of rules that hadn't been run yet.
- If a slot depends on several failed cycles, it reports the one that its rule asks for first.
- A circular attribute that isn't on a cycle is computed once, and its start and limit aren't used.
- A value has settled when it's `==` to the last one, so a NaN never does.
- If a rule catches `Waiting`, its result and its further requests are ignored, and it's run again.
- A tree may have several roots, and they aren't siblings.
- There's no limit on the number of slots, so a rule that asks for ever new attributes runs out of memory.
