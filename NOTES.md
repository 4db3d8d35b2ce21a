# Notes

## Open questions about the spec
- **What is "least loss" on a large tree?** The problem is NP-hard. The search has a fixed budget,
  and a plan says whether its loss is known to be the least, or else how low the least could be.
- **Is the target the space to win back, or the free space to end with?** It's the space to win back.
- **What does a plan hold when the target is impossible?** All that the rules let go and that frees
  space, with the shortfall.

## Rules that must always hold
1. Nothing is ever deleted or changed.
2. Nothing protected is ever proposed for removal, even as part of a larger folder.
3. An all-or-nothing folder goes whole or stays whole.
4. The promised space is really there: a hard-linked file counts once, and only when all its links go.
5. Nothing outside the folder is ever proposed, whatever the walk reports.
6. The plan reaches the target if the rules allow it, and otherwise shows the shortfall.
7. No other plan reaches the target with less loss, unless the plan says that one might.
