# Reviews

## 2027-01-07, of commit 6668686
I ran the built program against stand-ins for both servers, and found three bugs. In each case
below, the service starts with sections A and B, and no graves unless it says so.

### Bugs, worst first
**1. A full grave that was probed shows a place once a lower coffin is taken out.** The finding is
`probed,A/1,2026-05-01,3`, and no row has a capacity:

    {"id": 1, "name": "Ann", "location": "A/1", "buried": 1890}
    {"id": 2, "name": "Bob", "location": "A/1", "buried": "2026-06-01", "depth": 2}
    {"id": 3, "name": "Cy", "location": "A/1", "buried": "2026-08-01"}

A run shows 0 places. Give Bob `"exhumed": "2026-11-01", "removed_to": "Leeds"`, and run again.
- Right: still 0. Cy was laid on Bob, so he's at depth 1 and stays there. README.md says that a gap
  under the top coffin isn't room, and so does rule 7 in NOTES.md.
- Seen: exit 0, no problems, and A/1 shows **1 place**. A first run with those rows does the same.
  With `"capacity": 4` on Ann's row, it shows 0.

**2. Withdrawing a probe as README.md says leaves its count on an empty plot.** The service has A/1
as an empty plot with 1 place, and the register has no rows. Run with `probed,A/1,2026-05-01,3`,
which was meant for another grave. Then "remove the line and clear `probed` on the service", and run
again.
- Right: A/1 doesn't offer the withdrawn probe's 3 places. It was dug for 1, and README.md and
  TICKET.md both say that these steps withdraw the probe.
- Seen: exit 0, no problems, and A/1 shows **3 places**, with no `probed`. Neither server has the 1
  any more, and nothing tells staff to put it back.

**3. After a move is saved, `--only` can still refuse to add to either of its graves.** Save these
with a full run:

    {"id": 1, "name": "Ann", "location": "A/1", "buried": 1890, "capacity": 3}
    {"id": 2, "name": "Ann", "location": "B/1", "buried": 1900, "capacity": 3, "reburial_of": 1}

Add Bob (3) in A/1, buried in 1950, and Cy (4) in B/1, buried in 1960. Run with `--only A`, and then
with `--only B`.
- Right: each run saves its own grave and exits with 0. README.md says "Once the move is saved, each
  grave can be added to by itself", and neither new burial has anything to do with the move.
- Seen: each run exits with 1, saves nothing and lists its grave as `waiting for another grave`.
  Both rooms are withheld until one run has both sections. The line in NOTES.md that begins "Graves
  and untraced burials that reburials join wait together" allows this, so the two pages disagree.

### For the owner to decide
README.md or NOTES.md allows each of these, but they could hurt. I saw all but the last.
- **Any other text in `removed_to` is believed.** With `not removed`, `not known` or `moved to B/1`,
  the person is saved as removed, their place is offered and nothing is listed. B/1 shows its room
  too. The grave can't be put right from the register alone.
- **So is `B/1`, in a run that hasn't been told of B** (open question 3). That removal stays on the
  service after B is named, and is then reported.
- **Someone whose whereabouts are unknown withholds only their old grave.** With `near B/1?` in
  `removed_to`, or an exhumation with no destination, B/1 still shows room.
- **One person can get two resting places, with exit 0.** Ann Lee, died and buried in 1890 in A/1,
  and Ann Lee, born in 1820 and buried in 1920 in B/1, both rest, though the second may be a reburial
  that wasn't linked. So do Jo Müller and Jo Mueller, with the same dates.
- **A letter typed for a digit makes a new grave.** A row at `A/1O` is saved in A/1o, and A/10 goes
  on offering the place that it took.
- **Tracing an undated person takes room away.** Bob has no location and no burial date, and is
  untraced from 2026-03-01. A/1 was probed on 2026-05-01, and shows room. Once Bob's row says B/5,
  `--only A` withholds A/1 with exit 0, and no later probe releases it until B is converted.
- **`--only A` withholds room in B without a word** (open question 2), as when a new row says
  `Section B`.
- **Overlapping runs can release room that's in doubt,** as README.md warns. I didn't stage that
  order of events.

### Also tried, with no fault found
- 4,800 generated cemeteries that grow and are edited, with reburials, findings and empty plots, in
  96,000 runs, some of them refused or cut off. Runs with `--only` and then a full run always ended
  as the full run alone did, and saved no grave outside their sections. Nobody was in two places,
  and a second full run sent nothing.
- Lost answers, a 503, a refused grave, a killed run, two runs at once and cursors that need escaping.
- Odd dates, locations and names, and the largest depths, capacities and probes.
- Findings files that are empty, cut short or have a heading twice, a report that links to the
  findings or can't be written, and odd names for `--only`.
- 20,000 people named Unknown (2 s), 20,000 in one grave (7 s), and 3,000 moved to an ossuary in
  another section (under 1 s).
