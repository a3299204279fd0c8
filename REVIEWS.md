# Reviews

## 2027-01-09, at f0261c6
Two bugs, both in how a route is chosen or explained. I found no false "protected", overfull link, moved kept path or panic.

**Tried,** with the built program:
- 60,000 drawn files of up to 8 sites and 50 circuits, with kept paths, low efforts and units near 2^63, against a search of all paths: statuses, capacity, each `because`, `--paths` added back to the file, and `--capacity` against a really edited file, with and without `--paths`. All agreed.
- Which of the equally safe routes is chosen, on 60,000 files with one circuit (bug 2), and low efforts against the default (bug 1).
- Odd options (links named `x=y`, `=`, `-h` and `--paths`, the largest units, repeats), odd times, 25 pairs of odd names, CRLF, a BOM, UTF-16, a file given twice, a symbolic link, a pipe, closed streams, and recording a plan three times.
- Rings, chains, hubs, 12 fibers to a duct and map-like networks, with up to 2,000 sites or 20,000 circuits. The slowest took 36 seconds.

### Bug 1: the effort limit costs a circuit its protection or its route, and the report blames only capacity
Run this with `--effort 1`:

    hazard bridge
    hazard duct
    site a
    site b
    site c
    link ab a b capacity 3 delay 1ms through bridge duct
    link thin c b capacity 1 delay 3ms
    link cb c b capacity 5 delay 1ms
    link ac a c capacity 2 delay 1ms
    circuit one c a demand 1 max-delay 9ms
    circuit two c b demand 2 max-delay 9ms

- **Right answer:** both are protected, as they are with `--effort 2`, or else the report says that a search gave up. README.md says of the limit: "The report says if that may have cost a circuit its protection".
- **What it did:** `two` is exposed, because "it would share less if links had more free capacity". Nothing in the report mentions effort, so the engineer would order an upgrade that isn't needed.

It happens at the default effort too. I took a grid of 8 by 4 sites between `a` and `b`, with links of capacity 1 and 70 scattered hazards, in which one circuit alone gives up at 200 tries but can be protected. I added two direct links of capacity 2, one of them through every hazard, and two circuits from `a` to `b`, of 1 unit and then 2. The second was **unrouted**, because "no path within the delay limit has enough free capacity", with no word of giving up. `--effort 400` protected both.

### Bug 2 (minor): an exposed circuit gets a longer path than an equally safe one

    hazard bridge
    hazard duct
    hazard flood
    site a
    site b
    site c
    site d
    link ab a b capacity 9 delay 1ms through bridge duct flood
    link ac a c capacity 9 delay 1ms through flood
    link cd c d capacity 9 delay 1ms through flood
    link ad a d capacity 9 delay 1ms through bridge duct
    link db d b capacity 9 delay 1ms
    circuit x a b demand 1 max-delay 9ms

- **Right answer:** working `ab`, and backup `ac cd db`, which share only `flood`. NOTES.md says: "Among equally safe routes, we prefer a working path with fewer links, and then a backup that needs less new spare." Its one exception is about delay.
- **What it did:** it swapped them, even at `--effort 100000`. Live traffic takes three links and 3ms, and the direct link is the backup.

The rule's second half fails too:

    hazard duct
    hazard flood
    site a
    site b
    site c
    site d
    site e
    link ab a b capacity 9 delay 1ms through duct flood
    link ac a c capacity 9 delay 1ms through flood
    link cb c b capacity 9 delay 1ms through flood
    link ad a d capacity 9 delay 1ms through duct
    link de d e capacity 9 delay 1ms
    link eb e b capacity 9 delay 1ms
    circuit x a b demand 1 max-delay 9ms
    working x ab

- **Right answer:** backup `ac cb`, which shares one hazard, needs 2 spare and takes 2ms.
- **What it did:** backup `ad de eb`, which also shares one, needs 3 spare and takes 3ms.

### For the owner to decide
These follow the documents, but could hurt a user.

1. **Trying an upgrade can make the report worse.** The file below has all three circuits protected. With `--capacity q=10`, `three` is exposed, because "it would share less if links had more free capacity", though the old plan still fits. An edited file does the same, as the ticket asks. On 500 circuits with no kept paths, I doubled 12 full links, one at a time. Nine of those runs worsened some circuit's status, and seven had fewer protected in all. So a difference of a few circuits says little about an upgrade. Recording the plan first holds the existing paths in place.

       site a
       site b
       link p a b capacity 3 delay 2ms
       link q a b capacity 6 delay 1ms
       link r a b capacity 4 delay 1ms
       circuit one a b demand 3 max-delay 9ms
       circuit two a b demand 2 max-delay 9ms
       circuit three a b demand 2 max-delay 9ms

2. **A slip in a hazard can still pass as protected,** with exit code 0. `through duct # 7 bridge` drops `bridge` as a comment. One name with an ordinary hyphen and one with a non-breaking hyphen (U+2011) can be declared as two hazards, though they look the same, and so can `kapı` and `KAPI`.
3. **A circuit added at the end can leave an exposed one above it sharing far more.** On 60 sites, going from 198 circuits to 200 took one from 9 shared hazards to 19. Only its status is promised.
4. **`--paths` refuses a tried plan that needs the upgrade,** with exit code 2, where the ticket says that the run goes as if the file were edited. That's the open question in NOTES.md. It refused just the plans that the real file would.

## 2027-01-09, at 791e17a
A second review of the same code, looking where the first didn't. One new bug, in who gets capacity first. The two above are still open.

**Tried,** with the built program:
- Priority within one plan: whether an unprotected circuit would do better beside just the circuits above it, on the paths that the report gives them. That was 80,000 drawn files of up to 4 sites, and 40 crowded map-like ones (bug 3).
- 12,000 drawn files of 7 to 12 sites, with hazards at sites, links with no delay or no capacity, and kept paths, against a search of all paths. Shared hazards, capacity and each `because` agreed, apart from one search that said it gave up.
- Replanning each of 518 protected circuits in recorded plans, by deleting both its lines or just `backup`. All were protected again.
- A named pipe, `/dev/stdin`, odd file names, a full disk, a recording cut short, a slow reader of the report or of 20,000 error lines, two files joined, and piping the program into itself. Nothing was lost without an error.
- Times on ladders, lines and rings with two fibers to a span, grids, tight delay limits, demands up to 100,000, and hazards that run all over the network (item 5).

### Bug 3: a circuit lower in the file gets room that one above it needs and could use

    site a
    site b
    link p a b capacity 6 delay 3ms
    link q a b capacity 8 delay 1ms
    link r a b capacity 4 delay 4ms
    circuit one a b demand 4 max-delay 9ms
    circuit two a b demand 3 max-delay 9ms
    circuit bank a b demand 4 max-delay 9ms
    circuit guest a b demand 3 max-delay 9ms

- **Right answer:** `bank` is routed before `guest` gets anything. The report puts `one` on `q` and `two` on `p`, with both backups on `r`. That leaves 4 units on `q`, which is what `bank` needs. README.md says: "List the most important circuits first, since they get capacity first". It allows a later circuit only the "room that it can't" use.
- **What it did:** `bank` is **unrouted**, because "no path within the delay limit has enough free capacity", and `guest` is **protected**, with its working path on 3 of those 4 units. `--effort 100000` leaves `bank` unrouted too. Add `working` and `backup` lines for just `one` and `two`, on the report's own paths, and `bank` gets `q`.

It can cost a circuit its protection too:

    site a
    site b
    link p a b capacity 8 delay 1ms
    link q a b capacity 7 delay 1ms
    link r a b capacity 2 delay 3ms
    circuit one a b demand 1 max-delay 9ms
    circuit two a b demand 1 max-delay 9ms
    circuit three a b demand 3 max-delay 9ms
    circuit bank a b demand 3 max-delay 9ms
    circuit guest1 a b demand 1 max-delay 9ms
    circuit guest2 a b demand 1 max-delay 9ms

- **Right answer:** `bank` is protected, as it is once the report's paths for the first three circuits are kept. NOTES.md says: "an earlier circuit's backup comes before a later one's working path".
- **What it did:** `bank` is **exposed**, with no backup, because "it would share less if links had more free capacity". Both guests are protected, with their working paths on `q`, in the room that `bank` lacks.

Of the 40 crowded networks, with 15 to 40 sites and four circuits to a site, 11 had a circuit that lost its route or its protection this way. The proved rule on added circuits still holds, since `bank` does no better with the guests deleted. That rule doesn't say who gets room that's freed later.

### For the owner to decide
These follow the documents, but could hurt a user. They're numbered on from the list above.

5. **A few widespread hazards make a run take over ten minutes.** A map-like network of 500 sites, 1,053 links and 1,000 circuits, with ample capacity, took 4 seconds. I then put each link through one of 8 more hazards, at random, as if it were leased from one of 8 carriers. That took 639 seconds, and printed nothing meanwhile. `--effort 10` took 75 seconds, but protected 132 circuits and not 185. README.md warns of "many hazards", with about 24 on each link, and here no link lists more than two.
6. **An upgrade that the report asks for may do nothing for a circuit in service.** Below, `x` "would share less if links had more free capacity". With every link tried at 99, it shares `bridge` just as before, and only then does the report say that its working path has to move. The ticket on kept paths asks for this reason. In the drawn files, no capacity would have given a safer backup to 603 of the 3,004 kept circuits that had it.

       hazard bridge
       hazard duct
       site a
       site b
       link both a b capacity 9 delay 1ms through bridge duct
       link p a b capacity 9 delay 1ms through bridge
       link q a b capacity 1 delay 1ms through duct
       circuit x a b demand 2 max-delay 9ms
       working x both

7. **The planner can find a circuit a route, drop it, and blame capacity.** NOTES.md says that the last moves are dropped if they'd change a status, "even for the better". Below, `four` is unrouted for lack of capacity. It fits if the backup of `one` moves from `p` to `q`, which leaves the other three protected and needs less spare. A scratch copy that kept those moves made that plan, and did better by one circuit on 3 of 100 networks of 40 sites. The report gives no hint of this.

       site a
       site b
       link p a b capacity 8 delay 3ms
       link q a b capacity 4 delay 3ms
       link r a b capacity 4 delay 1ms
       link s a b capacity 3 delay 2ms
       circuit one a b demand 2 max-delay 9ms
       circuit two a b demand 4 max-delay 9ms
       circuit three a b demand 4 max-delay 9ms
       circuit four a b demand 4 max-delay 9ms

8. **Raising `--effort`, as the report suggests, often costs other circuits.** On 15 crowded networks of 60 sites and 250 circuits where a search gave up, `--effort 2000` worsened some circuit's status in 12, at times from protected to unrouted. Seven had fewer protected in all. README.md and NOTES.md allow it, but the report's advice has no warning.
