# Notes

## Rules that must always hold
1. I get the same answer, or the same failure, whatever was requested before.
2. An answer is what my rule gives from the answers that it asks for.
3. An ordinary attribute is completed at most once at each node.
4. Nothing is computed unless my request needs it.
5. An undeclared cycle is reported with exactly the nodes and attributes on it, in order.
6. A circular attribute settles or fails at its limit. I never see a value that was still changing.
7. No tree is too deep.

## Other rules
- Going over the limit is a failure, and gives no value.
- The limit counts the changes at one slot, and not rounds.
- An ordinary attribute on a cycle of circular ones is an undeclared cycle.
- A slot that only an unsettled value asked for is needed, and its failure is passed on.
- An undeclared cycle's chain leaves out the slots that only lead to it. It starts at its lowest node, and there at the attribute that's declared first.
- An unsettled cycle's chain starts at the slot that went over its limit, and is a shortest cycle through it. That counts every request that was made in computing that slot, even by a rule that's still waiting, but not those of rules that hadn't been run yet.
- If a slot depends on several failed cycles, it reports the one that its rule asks for first.
- A circular attribute that isn't on a cycle is computed once, and its start and limit aren't used.
- A value has settled when it's `==` to the last one, so a NaN never does.
- If a rule catches `Waiting`, its result and its further requests are ignored, and it's run again.
- A tree may have several roots, and they aren't siblings.
- There's no limit on the number of slots, so a rule that asks for ever new attributes runs out of memory.
