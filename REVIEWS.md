# Reviews

## 2027-01-07, of commit 6668686
I ran the built program against stand-ins for both servers, and found three bugs. In each case
below, the service starts with sections A and B, and no graves unless it says so.

### Bugs, worst first
**1. A full grave that was probed shows a place once a lower coffin is taken out.** The finding is
`probed,A/1,2026-05-01,3`, and no row has a capacity:

    {"id": 1, "name": "Ann", "location": "A/1", "buried": 1890}
    {"id": 2, "name": "Bob", "location": "A/1", "buried": "2026-06-01", "depth": 2}
    {"id": 3, "name": "Cy", "location": "A/1", "buried": "2026-08-01"}

A run shows 0 places. Give Bob `"exhumed": "2026-11-01", "removed_to": "Leeds"`, and run again.
- Right: still 0. Cy was laid on Bob, so he's at depth 1 and stays there. README.md says that a gap
  under the top coffin isn't room, and so does rule 7 in NOTES.md.
- Seen: exit 0, no problems, and A/1 shows **1 place**. A first run with those rows does the same.
  With `"capacity": 4` on Ann's row, it shows 0.

**2. Withdrawing a probe as README.md says leaves its count on an empty plot.** The service has A/1
as an empty plot with 1 place, and the register has no rows. Run with `probed,A/1,2026-05-01,3`,
which was meant for another grave. Then "remove the line and clear `probed` on the service", and run
again.
- Right: A/1 doesn't offer the withdrawn probe's 3 places. It was dug for 1, and README.md and
  TICKET.md both say that these steps withdraw the probe.
- Seen: exit 0, no problems, and A/1 shows **3 places**, with no `probed`. Neither server has the 1
  any more, and nothing tells staff to put it back.

**3. After a move is saved, `--only` can still refuse to add to either of its graves.** Save these
with a full run:

    {"id": 1, "name": "Ann", "location": "A/1", "buried": 1890, "capacity": 3}
    {"id": 2, "name": "Ann", "location": "B/1", "buried": 1900, "capacity": 3, "reburial_of": 1}

Add Bob (3) in A/1, buried in 1950, and Cy (4) in B/1, buried in 1960. Run with `--only A`, and then
with `--only B`.
- Right: each run saves its own grave and exits with 0. README.md says "Once the move is saved, each
  grave can be added to by itself", and neither new burial has anything to do with the move.
- Seen: each run exits with 1, saves nothing and lists its grave as `waiting for another grave`.
  Both rooms are withheld until one run has both sections. The line in NOTES.md that begins "Graves
  and untraced burials that reburials join wait together" allows this, so the two pages disagree.

### For the owner to decide
README.md or NOTES.md allows each of these, but they could hurt. I saw all but the last.
- **Any other text in `removed_to` is believed.** With `not removed`, `not known` or `moved to B/1`,
  the person is saved as removed, their place is offered and nothing is listed. B/1 shows its room
  too. The grave can't be put right from the register alone.
- **So is `B/1`, in a run that hasn't been told of B** (open question 3). That removal stays on the
  service after B is named, and is then reported.
- **Someone whose whereabouts are unknown withholds only their old grave.** With `near B/1?` in
  `removed_to`, or an exhumation with no destination, B/1 still shows room.
- **One person can get two resting places, with exit 0.** Ann Lee, died and buried in 1890 in A/1,
  and Ann Lee, born in 1820 and buried in 1920 in B/1, both rest, though the second may be a reburial
  that wasn't linked. So do Jo Müller and Jo Mueller, with the same dates.
- **A letter typed for a digit makes a new grave.** A row at `A/1O` is saved in A/1o, and A/10 goes
  on offering the place that it took.
- **Tracing an undated person takes room away.** Bob has no location and no burial date, and is
  untraced from 2026-03-01. A/1 was probed on 2026-05-01, and shows room. Once Bob's row says B/5,
  `--only A` withholds A/1 with exit 0, and no later probe releases it until B is converted.
- **`--only A` withholds room in B without a word** (open question 2), as when a new row says
  `Section B`.
- **Overlapping runs can release room that's in doubt,** as README.md warns. I didn't stage that
  order of events.

### Also tried, with no fault found
- 4,800 generated cemeteries that grow and are edited, with reburials, findings and empty plots, in
  96,000 runs, some of them refused or cut off. Runs with `--only` and then a full run always ended
  as the full run alone did, and saved no grave outside their sections. Nobody was in two places,
  and a second full run sent nothing.
- Lost answers, a 503, a refused grave, a killed run, two runs at once and cursors that need escaping.
- Odd dates, locations and names, and the largest depths, capacities and probes.
- Findings files that are empty, cut short or have a heading twice, a report that links to the
  findings or can't be written, and odd names for `--only`.
- 20,000 people named Unknown (2 s), 20,000 in one grave (7 s), and 3,000 moved to an ossuary in
  another section (under 1 s).

## 2027-01-08, of commit 3907582
The code is the same as above. I looked where that review didn't, again with the built program and
stand-in servers, and found four more bugs. Unless a case says otherwise, the service starts with
sections A and B, and no graves.

### Bugs, worst first
**1. Depths that contradict are accepted if the later coffin left with no date of exhumation.**

    {"id": 1, "name": "Ann", "location": "A/1", "buried": 1890, "depth": 2}
    {"id": 2, "name": "Bob", "location": "A/1", "buried": 1900, "depth": 3}
    {"id": 3, "name": "Bob", "location": "B/1", "buried": 1950, "reburial_of": 2}

- Right: exit 1, with `depths contradict` and both graves held, by rule 4 in NOTES.md. Ann never
  left, so she was there when Bob was buried, whenever he went. Yet he's recorded as under her. With
  `"exhumed": 1950` on row 2, the program says just that.
- Seen: exit 0, no problems, **both graves saved**, and A/1 shows 1 place. A/1 is also saved if both
  are at depth 2, and Bob has `"removed_to": "Leeds"` in place of row 3. README.md says of that
  clash, "clear the former one's, or the grave is held".

**2. Sections A and A' become one, and their graves are merged.** Start with no sections, and run
with `--section A --section "A'"`:

    {"id": 1, "name": "Ann", "location": "A/1", "buried": 1890, "capacity": 3}
    {"id": 2, "name": "Bob", "location": "A'/1", "buried": 1900, "capacity": 3}

- Right: two sections with a grave each, since "`--section` still creates every section that it
  names", or else a message that the names can't be told apart. No page says that they're the same.
- Seen: exit 0, no problems, only A is created, and **Bob is saved on top of Ann in A/1**, which
  shows 1 place. With Bob in `A'/2`, `--only "A'"` saves him in A/2, and Ann's A/1 as well.

**3. Correcting one saved namesake holds back the graves of the others.** Save these with a full run:

    {"id": 1, "name": "Unknown", "location": "B/1", "buried": 1890, "capacity": 2, "namesake": true}
    {"id": 2, "name": "Unknown", "location": "A/2", "buried": 1890, "capacity": 2, "namesake": true}
    {"id": 3, "name": "Unknown", "location": "A/3", "buried": 1890, "capacity": 2, "namesake": true}

Change row 1's name to Ann Lee, and run with `--only A`.
- Right: exit 0, with A/2 and A/3 saved before. Only B/1 differs from the service. Rows 2 and 3 are
  unchanged, marked as other people, and already saved under their own ids, so neither is row 1
  typed again. NOTES.md holds rows that look alike only "until staff … mark them as namesakes".
- Seen: exit 1, `0 saved before, 2 held back`. Both are listed as a `possible duplicate`, and **lose
  their room**, until B/1 is put right.

**4. One removal from a large ossuary makes a run take minutes.** A/1 has 5,000 rows, with no
capacity. Row `i`, from 1, is `Person i`, buried `i` weeks after 1900-01-01 at depth `5010 - i`, but
the last has no depth. Row 1 has `"exhumed": "2020-01-01", "removed_to": "Leeds"`.
- Right: 9 places, in seconds. Without the removal, or with the last depth, it takes 0.4 s.
  README.md only warns of a grave that 1,000 people have left, many of them undated.
- Seen: 9 places, after **about 150 s**, twice. 3,000 rows take 32 s, and 1,000 take 1.5 s.

### For the owner to decide
I saw each of these. They may be meant, but they could hurt.
- **A second `--findings` silently replaces the first,** though `--only` and `--section` add up. With
  a probe of 0 in the first file, A/1 is saved showing 2 places, with exit 0.
- **The probe of a grave that waits isn't remembered,** as README.md warns. After `--only A` with a
  probe of 0 for B/1, `--only B` without the file shows 2 places there, with exit 0.
- **An exhumation can clear `more burials than fit`.** In a grave dug for 3, Ann was buried in 1890,
  and Bob in 1900 at depth 3, which leaves nowhere for her. Once he's exhumed and removed, the grave
  is saved with 2 places, though nothing was corrected.
- **The first burial in an empty plot erases its count,** if the row has no capacity or depth. A plot
  with 1 place is then of unknown depth, rather than full.
- **A section can exit with 0 while one of its people rests in two graves.** Ann is saved in both A/1
  and B/1, and staff then link B/1's row as her reburial. `--only B` lists nothing, and she rests in
  both until A is run.
- **One odd grave on the service stops a run with exit 3,** and saves nothing. With `--only A`, that
  can be a plot numbered `12A` in B, or a room there that the service refuses to withhold. Clearing
  `probed` to `""`, as other unknown dates are written, stops a run too.
- **Naming a section later can unsettle finished graves.** After `--section A1`, `A/1` is unclear.
- **A run that can't read the register leaves the last `--report` file,** which may list no problems.
- **Overlapping runs do release room that's in doubt.** I staged what the last review didn't. The
  earlier run exits with 0, and A/1 shows 2 places while a blank location is unresolved.

### Also tried, with no fault found
- 60,000 generated graves whose true history is known, with removals, probes, untraced burials and
  blurred dates. None of the 43,963 that were saved showed too much room, and no true history was
  called a contradiction. They didn't hit the last review's bug 1.
- Redirects, a 404 with a sound body, a 429 on each call, a 413 or a 500 for one grave, and a page
  that trickles in. Each run recovered or exited with 3.
- URLs with a trailing slash or a query, and tokens that are empty or have a line break.
- Findings on standard input or with bare CRs, and formulas and control characters in the report.
- Locations with wide or Arabic digits, fractions and line breaks.
