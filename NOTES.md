# Notes

## Open questions about the spec
- **What does "between their endpoints" leave out?** We leave out only the two end sites themselves. A hazard that both paths meet on a link, or at a site on the way, counts as shared, even if it's also listed on an end site. So a building belongs on its site's line, and not on the links that leave it.
- **Is a link or a site a hazard if nobody lists it?** We say yes. Two paths over the same link, or through the same site, are never called protected.
- **What happens to a circuit that can't be protected?** We still route it, on the pair of paths that shares the fewest hazards that we can find, and reserve spare for the hazards that its backup does escape.
- **Who goes short when capacity runs out?** We serve circuits in the order that they're listed. So an earlier circuit's backup can take the room that a later circuit needed for its working path.

## Rules that must always hold
1. A circuit is called protected only if its two paths share no hazard between their endpoints. Every hazard that they do share is reported.
2. After any one hazard strikes, the traffic fits every link, in whole capacity units.
3. Both paths of a circuit run unbroken from one of its ends to the other, within its delay limit.
4. Backups share capacity: no link holds more spare than its worst single hazard calls for.
5. I'm never told that a circuit can't be protected when a separate pair of paths would fit beside the others. If the search gave up, it says so.
6. A mistake in my file, such as a misspelled hazard, is refused. It never makes two links look independent.
