# Notes

## Rules that must always hold
1. **Protection.** A circuit is called protected only if its two paths share no hazard between their endpoints. Every hazard that they do share is reported.
2. **Capacity.** After any one hazard strikes, the traffic fits every link, in whole capacity units. Backups share capacity, so no link holds more spare than its worst single hazard calls for.
3. **Paths.** Both paths of a circuit run unbroken from one of its ends to the other, within its delay limit.
4. **Reasons.** I'm never told that a circuit can't be routed or protected, or can't share fewer hazards, when that would fit beside the others, unless the report says that the search gave up. A reason never names capacity alone if an attempt for that circuit gave up, or if its kept working path would have to move too.
5. **Slips.** A mistake in my file, such as a misspelled hazard, is refused, and never makes two links look independent. No word is dropped unless it's in a comment, and no two names of one kind that look alike are accepted. README.md defines comments and names that look alike.
6. **Priority.** Unless its reason says that the search gave up, no circuit could have a better status beside just the kept paths and the circuits above it, on their reported paths. At the same effort, circuits with no kept path that are added to the end of my file never cost one above them its route or its protection.
7. **Kept paths.** A kept path is never changed, whatever else is in the file, at any effort. It meets the same rules on hazards, capacity and delay as a planned one.
8. **Recording.** What `--paths` prints, added to the end of my file, is always accepted, and keeps the paths that the report would have shown.
9. **Tried capacities.** A report with `--capacity` has a `Trying` line for each link that I named. Apart from those lines, it's exactly the one that I'd get by editing those capacities in the file. Where this rule and rule 8 meet, rule 8 wins.

## Other rules
These are the rules that neither SPEC.md nor README.md gives.

### Hazards and spare
- "Between their endpoints" leaves out only the two end sites themselves. A hazard that both paths meet on a link, or at a site on the way, counts as shared, even if it's also listed on an end site.
- "Safer" means that the two paths share fewer hazards. Every hazard counts as one, including a site's and a link's own.
- A circuit that can't be protected is still routed, with spare for the hazards that its backup does escape. A hazard that cuts both of its paths, or one of its ends, calls on no spare for it.
- A circuit keeps its working units when its path is cut. Other backups don't count on them, and its own backup needs no spare on a link that both paths cross.
- If several hazards call for the same spare on a link, the table and the message about an overfull link name the one that was declared first.

### Choosing and moving routes
- Demand is never split over several paths.
- Apart from kept paths, an earlier circuit's backup comes before a later one's working path. A circuit that keeps only its working path gets its backup in its turn, by the place of its `circuit` line, and that backup may be moved like any other.
- Moves that would break rule 6 are undone, even if they'd have routed or protected the circuit that they were for, whose reason then names capacity. So are the last moves, which save units, if they'd change any status, even for the better, since a longer file could lose it again.
- Delay breaks a tie between backups that need as much new spare. Working paths with as many links aren't compared, so the quicker one needn't be chosen. Running out of effort on a tie isn't reported.
- A circuit keeps its route unless another is safer, or as safe and takes fewer units, or it has to make room.

### Searches that give up
- An attempt for a circuit counts as having given up even if it was undone, or a later one finished. But once it's known that no capacity would give any safer pair, the reason names the delay limit or the layout, since no effort could help.
- If the effort can't settle whether an upgrade would help a kept working path, the reason names capacity and says that the search gave up.

### Input and options
- Input is UTF-8, with no control characters but tabs and line endings, and no marks that change the direction of text. Input with no circuits is refused, so that an empty file can't pass as protected.
- Capacity may be 0, but demand is at least 1. A link or a circuit can't join a site to itself.
- A letter whose capital is several letters looks like those letters, so `Straße`, `STRASSE` and `Strasse` all look alike.
- A circuit that `--paths` records with no backup keeps only its working path, so a later run may find it one.
- A `Trying` line gives both capacities as plain numbers, so `+07` is shown as 7. `--paths` prints no such lines, since its output goes into the file.
