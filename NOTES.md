# Notes

## Open questions
- **Is a branch with no support value weak?** The spec doesn't say. It's kept, as a strong one is, since breaking a group is the greater harm. Give it a support of 0 to let it move.
- **Was the first copy already there in the root host?** The spec doesn't say. It's taken to arise in the lowest host that covers all its descendants, so the hosts outside that one have no copies and no losses.
- **What does each event cost?** The spec doesn't say. A shared split is free, and a duplication and a loss cost 1 each unless the caller says otherwise.

## Rules that must always hold
1. Each of my leaf copies stays in the host that I gave it.
2. A copy is never mapped below the host of one of its descendants.
3. No other explanation of my two trees is cheaper than the one that I get.
4. Replaying the reported events yields exactly the observed number of copies in each host.
5. A rearrangement is accepted only if it lowers the cost.
6. A rearrangement keeps every strongly supported group, and neither adds nor drops a copy.
