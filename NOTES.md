# Notes

## Open questions about the spec
- **Is a frozen label the whole of "4(2)(b)", or just "(b)"?** We take it to be the whole, since that's what people have cited. So freezing it also freezes 4 and 4(2), and moving the paragraph to another clause is refused.
- **May a new node take a whole number that's free between two frozen ones?** We say yes: between 4 and 6 it gets 5, and not 4A. So that the number of a deleted clause isn't reused by accident, a frozen label whose node is gone is refused. The caller either keeps a placeholder, or drops that label on purpose.
- **May one kind of node advance several counters?** We say no, since a node has one label. Several kinds may share a counter.

## Rules that must always hold
1. No two nodes in one series and scope share a label.
2. In one series and scope, labels increase in reading order.
3. A frozen label never changes.
4. Frozen labels that are out of order are refused.
5. There's always room for a new node, however close its frozen neighbors are.
6. Every shortened reference resolves to its target from where it stands.
