# Notes

## Open questions about the spec
None.

## Rules that must always hold
1. A circuit is called protected only if its two paths share no hazard between their endpoints. Every hazard that they do share is reported.
2. After any one hazard strikes, the traffic fits every link, in whole capacity units.
3. Both paths of a circuit run unbroken from one of its ends to the other, within its delay limit.
4. Backups share capacity: no link holds more spare than its worst single hazard calls for.
5. I'm never told that a circuit can't be routed or protected, or can't share fewer hazards, when that would fit beside the others, unless the report says that the search gave up.
6. A mistake in my file, such as a misspelled hazard, is refused. It never makes two links look independent.
7. Circuits with no kept path, added to the end of my file, never cost one above them its route or its protection, at the same effort.
8. No word of my file is dropped unless it's in a comment, as README.md defines one.
9. No accepted file has two names of one kind that look alike, as README.md defines that.
10. A kept path is never changed, whatever else is in the file, at any effort.
11. Kept paths meet the same rules on hazards, capacity and delay as planned ones.
12. What `--paths` prints, added to the end of my file, is always accepted, and keeps the paths that the report would have shown.
13. Apart from its `Trying` lines, a report with `--capacity` is exactly the one that I'd get by editing those capacities in the file.
14. A report on tried capacities always says so, for each link that I named.
15. A reason never names capacity alone if an attempt for that circuit gave up, or if its kept working path would have to move too.
16. Unless its reason says that the search gave up, no circuit could have a better status beside just the kept paths and the circuits above it, on their reported paths.

## Other rules
- "Between their endpoints" leaves out only the two end sites themselves. A hazard that both paths meet on a link, or at a site on the way, counts as shared, even if it's also listed on an end site.
- A circuit that can't be protected is still routed, on the pair of paths that shares the fewest hazards that we can find, with spare for the hazards that its backup does escape.
- Kept paths, and the spare that kept backups need, get their capacity first. Apart from those, an earlier circuit's backup comes before a later one's working path.
- A circuit that keeps only its working path gets its backup in its turn, by the place of its `circuit` line. That backup may be moved like any other.
- An exposed circuit's reason blames its kept working path only once it's known that no other backup would share less. If the search for one gave up, the reason says that instead.
- An attempt for a circuit includes the searches for those that it moves out of its way, and counts even if it was undone or a later one finished. But once it's known that no capacity would give any safer pair, the reason names the delay limit or the layout, since no effort could help.
- If the effort can't settle whether an upgrade would help a kept working path, the reason names capacity and says that the search gave up.
- If several hazards call for the same spare on a link, the table and the message about an overfull link name the one that was declared first.
- A circuit that `--paths` records with no backup keeps only its working path, so a later run may find it one.
- Where rules 12 and 13 meet, 12 wins: `--paths` refuses a tried plan that the file has no room for.
- `--paths` prints no `Trying` lines, since its output goes into the file.
- A tried link's own line still has to be correct, and its `Trying` line gives both capacities as plain numbers, so `+07` is shown as 7.
- If kept paths don't fit a tried capacity, the message is the one that the edited file would get, so the capacity in it is the tried one.
- Priority matters more than totals. Once all circuits are placed, the moves that save units are dropped if they'd change any status, even for the better, since a longer file could lose it again.
- Moves that would break rule 16 are undone, even if they'd have routed or protected the circuit that they were for. Its reason then names capacity.
- Only a circuit's status is kept as the file grows. An exposed one may share more hazards in the longer file's plan.
- A higher effort is a different plan, in which some circuit's status may be worse.
- Among equally safe routes that fit, a circuit that's being placed gets a working path with the fewest links, and then that path's backup with the least new spare. Delay breaks a tie between backups. Working paths with as many links aren't compared, so the quicker one needn't be chosen. Ties get only the effort that safety leaves over, and running out on one isn't reported. A circuit keeps its route unless another is safer, or as safe and takes fewer units, or it has to make room.
- "Safer" means that the two paths share fewer hazards. Every hazard counts as one, including a site's and a link's own.
- A circuit may be moved to make room for another, but never to a route that's less safe.
- Demand is never split over several paths.
- A circuit keeps its working units when its path is cut. Other backups don't count on them, and its own backup needs no spare on a link that both paths cross.
- A hazard that cuts both of a circuit's paths, or one of its ends, calls on no spare for it.
- Capacity may be 0, but demand is at least 1. A link or a circuit can't join a site to itself.
- A letter whose capital is several letters looks like those letters, so `Straße`, `STRASSE` and `Strasse` all look alike.
- Input is UTF-8, with no control characters but tabs and line endings, and no marks that change the direction of text. Input with no circuits is refused, so that an empty file can't pass as protected.
- The same input and options always give the same report.
