# Reviews

## 2027-01-09, of a32d841

Two bugs were found, both small. Neither gives a wrong order, length or headroom.

**What was tried,** on the page in Chromium:

- 450 generated weddings, read back from the three sheets and compared with a separate model of the
  curves, the checks, the garlands, the costs, the strings' lengths and the waits. None differed.
- Rule 6's promise about sags, against a search of every way to share out a day's strings.
- Odd entries and names, keys behind dialogs, a phone, Rehearse, resizing, a second tab, full
  storage, a damaged save, a file cut short or opened twice, and replacing a plan and getting it back.
- Printing each sheet to A4, and plans of 240 to 400 strands as rows, a grid, a fan and a wall.

Below, the courtyard is 20 m by 14 m, and anchors are 5 m high. Places are meters from the west, then
the north. Lights are fairy lights, in steps of 5 m with no allowance, strung in the order given.

### Bugs

**1. A light string that already has the right sag is given a new one for nothing.**

- *Input.* Hooks are at H1 (5, 0), H2 (9, 0), H3 (0, 14) and H4 (14, 14). Day 1 has lights H1–H2 with
  a sag of 2.00 m, and H3–H4 with 0.50 m. Day 2 has H1–H2 with 0.30 m. Day 3 has H1–H2 three times,
  with 0.30 m, 0.90 m and 2.00 m, which are 4.06 m, 4.50 m and 5.99 m long.
- *Right answer.* On day 3, L2 (10 m) reads "Stays up" at 0.30 m. L1 (15 m) is in store, and takes
  the 2.00 m strand, and the new L3 (5 m) takes the 0.90 m one. The same three strings are bought.
  README's rule 6 leaves such a string alone unless no other that the deeper strand could have would
  reach, and L1 reaches.
- *What it did.* L2 reads "Stays up, new sag", and is let down to 2.00 m. L3 is hung at 0.30 m, just
  where L2 was, and L1 at 0.90 m. Without the 0.90 m strand, L2 is rightly left alone.

**2. On paper, a long word in a ceremony's name cuts that day's counts off the Lights sheet.**

- *Input.* In the example, name day 3 "Sangeet/Cocktails" and day 5 "Grihapravesham". The field takes
  30 characters. Open Lights, and print it on A4.
- *Right answer.* Day 3's card has 8 new and 7 that stay up, and day 5's has 2 new, 7 that stay up and
  4 reused, as they do under their old names.
- *What it did.* Both cards print their labels with no numbers. Day 3's are under the next card, and
  day 5's are past the margin. Both names are cut short too, here and on the printed Flowers. The
  table of strings below is whole.

### For the owner to decide

Each of these was seen, and may be what you want.

1. **One click with the Route tool makes a day "All clear".** Hang a marigold from (0, 7) to (20, 7)
   with a sag of 3.00 m, so that it's 1.95 m off the ground. The day reads "No route". Pick Route,
   click once at (3.50, 11.85) and press Done. That leaves a route that goes nowhere, the day reads
   "All clear", and its crew sheet no longer says that headroom wasn't checked. Should it count?
2. **Lights that are wanted again on the same hooks can still come down** (README's Limits). Hooks are
   at H1 (5, 0), H2 (14, 0), H3 (5, 14) and H4 (14, 14), and sags are 0.50 m. Day 1 has H1–H2 and
   H3–H4, and day 3 has only H3–H4. L2 is taken down from H3–H4 on day 2, and L1, which is just like
   it, is hung there on day 3. If day 3 has H3–H4 and then H1–H2, both come down and trade places.
   That's the ladder work that the last ticket set out to save, but it also said that each strand
   keeps its string. May that change?
3. **Two strings that wait together can swap sags** (also in Limits). On those hooks, day 1 has H1–H2
   at 0.50 m, and days 2 and 4 have it at 0.50 m and 1.20 m. Both wait through day 3, and on day 4
   each is given the other's sag, though the design is the same.
4. **A garland's starting sag ends a wait, and nothing says so** (rule 15, which departs from the
   ticket). String lights H1–H2 on days 1 and 3, and then a marigold there on day 2, and change no
   sag. Each starts at 0.90 m, so the marigold would touch the unlit string, and L1 is taken down.
   Checks says "Nothing touches", and Lights doesn't say which of its reasons applied.
5. **An edit in a second tab loses a plan that was just replaced.** With the page open twice, choose
   "Start with an empty courtyard" in one tab, and switch "After dark" in the other. Neither tab's
   Undo brings the wedding back, though the question said that it would "until you close or reload
   the page".
6. **Strands close above one another are slow.** With 60 strings of lights across 20 m, each 8 cm
   above the next, on all five days, each edit took 5 to 7 s under `stet run`. With 50, each 10 cm
   above the next, it took 3 s.

Three limits that you've accepted were tried too, and are as README.md says: a short strand in a
tie, a second pole in the same place, and a damaged save.

## 2027-01-09, a second review, of 3e7d119

Two more bugs were found, both small. Neither gives a wrong order, length or headroom. The code hasn't
changed since the review above, so its bugs and questions are still open.

**What was tried,** on the released site in Chromium, where the first review hadn't looked:

- 750 generated days of awkward geometry, such as anchors in corners, in one spot or above one
  another, in courtyards of 8 m to 40 m. Their lengths and problems were compared with a separate
  model that measures each centimeter of each strand. None differed.
- 1,680 random clicks, drags and keys. Undo and Redo retraced the saved plans exactly, and after every
  twelfth action the checks and sheets matched a fresh load of the save.
- A finger leaving a half-typed field, a pinch in a drag, a scroll that starts on the slider, double
  clicks, and the Back button after another tab's edit.
- Sorting the tables, printing in dark mode, a phone on its side, changing a later day, and a long run
  of edits after replacing a plan.

Below, the courtyard is 20 m by 14 m, and places are meters from the west, then the north. The horse
goes from (10, 0) to (10, 14), and needs 3.50 m.

### Bugs

**1. A replaced plan is lost after 200 edits, though the page promised that Undo would bring it back.**

- *Input.* In the example, name day 4 "Pheras". Choose "Start with the example", and Replace. On day
  4, select the marigold that's too low, and move its slider back and forth with 200 presses of the
  arrow keys. Other edits count the same. Press Undo until it's grayed out.
- *Right answer.* The plan with "Pheras" comes back. The question says "Undo brings them back, until
  you close or reload the page", and neither the page nor README.md gives another limit.
- *What it did.* Undo stops at the fresh example, and the old plan is nowhere in the browser. After
  199 presses it does come back.

**2. The crew sheet's picture names the wrong hook when one is above another.**

- *Input.* Hooks H1 (5, 0) and H3 (5, 14) are 6.50 m high, and H2 (5, 0) and H4 (15, 14) are 4.00 m
  high, as on two floors of balconies. String fairy lights H1–H3 and a marigold H2–H4, each with a sag
  of 0.50 m, and open the crew sheet.
- *Right answer.* The picture names both H1 and H2, since the crew ties to both.
- *What it did.* On screen and on paper there's no H1, and the lights seem to run from H2, which is
  2.50 m lower. The tables are right. Of two poles 0.40 m apart, one's number is hidden too.

### For the owner to decide

Each of these was seen, and may be what you want.

1. **Changing tomorrow's design rewrites what was hung today, so stale flowers can be left up.** Poles
   5 m high stand at P1 (5, 3), P2 (15, 3), P3 (5, 7), P4 (15, 7), P5 (5, 11) and P6 (15, 11). Orange
   marigolds sag 1.50 m. Day 1 has P1–P2, day 2 has P3–P4 and P5–P6, and day 3 has P3–P4. Day 2's
   sheet makes P5–P6 from day 1's flowers. Once that's hung, give day 3 P5–P6 instead. Its sheet says
   to leave up P5–P6, whose flowers are now stale, and to throw out P3–P4's, which are fresh. Nothing
   says that day 2's sheet has changed. Will the plan be edited during the wedding?
2. **A taut strand that's hung by its spares is lower than was checked.** Hang a marigold over the
   horse, from hooks 3.65 m high at (0, 7) and (20, 7). Fix gives it a sag of 0.10 m, and the day is
   "All clear". The sheet rounds its length up to 20.01 m, and says to wind the rest on the anchors.
   By calculation, that length sags 0.27 m, and leaves the horse about 3.33 m. Should the sheet say
   that the sag, which it also gives, is the figure to go by?
3. **Changing "Who takes it" forgets a headroom that was typed.** In the example, fix both problems,
   and give the horse 4.20 m. The day reads "2 to fix". In "Who takes it", press Down and then Up.
   It's the horse's route again, but needs 3.50 m, and the day is "All clear" with no message.
4. **For a touch, Fix moves the strand that was strung later, however far it must go.** String fairy
   lights from hooks 5.50 m high at (1, 0) and (1, 14), with a sag of 0.60 m. Then string a marigold
   from hooks 5 m high at (0, 7) and (20, 7), with 0.30 m. Fix pulls those 20 m of garland to a sag of
   0.05 m. Strung in the other order, it just lets the lights down by 5 cm.
5. **A long garland can hide in a tie too.** README's Limits gives only a short one. Hooks 5 m high are
   at H1 (5, 0), H2 (5.80, 0) and H3 (14, 0). A marigold H1–H2 with a sag of 2.00 m is 4.22 m long.
   Its far end climbs through the first meter of lights H1–H3, with a sag of 0.90 m, and Checks says
   "Nothing touches".
6. **Undo doesn't show a change that's out of sight.** In the example, fix both problems, and change a
   price in Flowers. Click off the field, and press Ctrl+Z once too often. The baraat has a problem
   again, and nothing on that screen says so.
7. **Only the first printed page of a crew sheet names its day.** In the example, 20 of the baraat's
   23 strands are on page 2, which could be taken for another day's.
