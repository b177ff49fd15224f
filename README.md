# Marigold Swags Over a Courtyard

This page helps a decorator plan the garlands and lights of a five-day wedding in one Jaipur
courtyard. It hangs each strand in its true curve, and finds the ones that touch or dip into the path
of the groom's horse. It then orders the flowers by the day, works out which light strings can stay
up, and prints a sheet for each day's crew.

## Try it

The page is written in Stet, and has no server. With Node 22.15 or later, run this and open
http://127.0.0.1:8080.

    stet run --watch

A first visit opens an example wedding on day 4, the baraat, which has two mistakes left in it.

1. Under **Checks**, press **Fix** on "Too low for the groom's horse". The page says "Orange marigold
   P12–P13 now sags 1.45 m."
2. Press **Fix** on "Strands touch". The page says "Festoon bulbs H5–H7 now sags 1.00 m." All five
   days now read "All clear", and Checks has 5 crossings, with at least 0.00 m to spare.
3. Open **Flowers** for each day's delivery. The order comes to "246 stock lengths for ₹19,700."
4. Open **Lights** to follow each string. There are "17 strings for 40 strands over the five days."
5. Open **Crew sheet**, and press **Print**. It tells the baraat's crew what to throw out, leave up,
   take down and hang. The marigold P12–P13 is there with its new sag.

For a wedding of your own, choose "Start with an empty courtyard" from the **Plan** menu. In
**Design**, place poles and hooks, string between them, and drag each strand to set its sag. Draw a
route with a width and a headroom, and press **Rehearse** to walk it up to whatever is in its way.
Enter the florist's terms in Flowers, and the lights' in Lights. Help lists the keys.

The plan is saved in the browser as you work. The Plan menu also saves it to a file, opens one, and
resizes the courtyard.

## The rules

An *anchor* is a pole or a hook, and a *strand* is a garland or a run of lights between two anchors
on one day. A *string* is a length of lights that's bought once, and its *jobs* are the strands that
it's hung as, one a day at most. The sentences marked **Always** must hold whatever else changes.

1. **A strand's length follows its curve,** a catenary, and is rounded up to a centimeter. Its sag is
   the drop halfway across, below the straight line between its anchors. Nothing is added for stretch
   or wind.
2. **Headroom is checked wherever a strand crosses a route** of its day, over the route's whole width
   and to the strand's underside. A garland counts as 10 cm thick, and lights as 6 cm.
   - **Always:** a day is "All clear" only if it has a route that goes somewhere, and passes every
     check.
   - Without such a route, a day with strands and no problems reads "No route". If anything is up,
     even an unlit string, its crew sheet says that headroom wasn't checked.
   - A route whose stops are all in one spot goes nowhere, and its row under Routes says so. It's
     still kept, copied and checked.
3. **Garlands are ordered in whole stock lengths.** Each strand is rounded up by itself, so no length
   is cut and shared.
4. **Flowers have their days of freshness.** The day of delivery is the first of them, the five days
   are consecutive, and flowers age in store as they do when hung.
   - **Always:** on each day, every length delivered so far is in exactly one garland, in the store or
     thrown out. None hangs or is kept past its freshness.
5. **Strands that touch are reported,** as are a strand on the ground or against a pole, and a pole in
   a route. Two strands are let off for the first meter from an anchor that they share, or the first
   quarter of a short one. A miss of under 1 cm may count as a touch.
6. **Light strings stay up or are reused where they can.** They aren't cut or joined, so each is
   bought as the fewest whole steps that reach its longest job. Each day's are shared out like this:
   - A string stays up if the day has the same lights between the same anchors as the day before. If
     there are several, as many stay up as the smaller of the two days' counts.
   - The longest strand chooses first. But a string in place that's too short for all the strands
     left there goes to the shortest of them.
   - Any other strand gets the shortest free string of its kind that reaches. If none reaches, the
     longest is bought longer. A string is added only when none of its kind is free.
   - A string that already has the right sag is left alone. It's let down only for a deeper strand
     between the same anchors, and only if the day's strings couldn't otherwise be shared out so
     that all of them reach. Leaving it alone sometimes means buying more length in all.
7. **Anchors are shared by all five days.** A pole that holds nothing on a day isn't put up that day.
8. **Copying a day replaces only the strands.** A day that has any route keeps its routes and gains
   none, and a day with none takes the other day's. If the day already has the same strands in the
   same order, and gains no route, the page says that nothing changed.
9. **Fix takes the nearest step of 5 cm that works,** or if none does, the nearest whole centimeter.
   Of two as near, it takes the smaller.
10. **Each end has an allowance for tying,** from 0.00 m to 2.00 m. There's one for each flower, and
    one for all lights. What's supplied must reach the strand's length plus both allowances, but the
    strand's own length, the totals and the checks leave them out. They're 0.00 m in the example and
    in old saves and files, and in an empty courtyard, though that keeps the other terms.
11. **The spare is what's supplied less the strand's length,** and is wound on the anchors. A
    garland's is halved, with any odd centimeter at the lower-numbered anchor. Lights leave just the
    allowance there, and the rest at the other.
    - **Always:** a strand's length and its two spares add up to exactly what's supplied, and neither
      spare is less than the allowance.
    - Rounding a taut strand's length up lets it hang much lower. So the crew sheet says to start
      from the spares, and take up more until the sag is right.
12. **A garland stays up** exactly when the next day has the same flower, anchors (either way round)
    and sag, and all of its lengths are still fresh then. Identical garlands pair off in the order
    that they were strung. Any other garland is taken apart. Its stale lengths are thrown out, and its
    fresh ones go to the store, ready for that same day.
    - **Always:** every garland of the day before is either left up with the same lengths or listed
      to come down, and never both.
13. **The garlands to be made take the store's oldest lengths first,** so nothing is ordered while
    fresh lengths lie there. The one whose unbroken run of days ends soonest chooses first, and on a
    tie, the one strung first. A strand keeps its turn when its sag or material is changed.
14. **A string with no job waits, unlit,** if its next job is between the same two anchors (either way
    round), and both are there anyway on every day of the gap, as a hook always is. It waits with
    its last sag for the whole gap, or else comes down on the gap's first day.
    - It's drawn faintly, and isn't totaled, copied or selected. During a drag it follows its anchors,
      and whether it still waits is settled when the drag ends.
    - It counts in the headroom to spare. A day with only unlit lights reads "Bare", and Checks says
      that they're up and then speaks of headroom as usual.
    - **Always:** waiting changes neither the strings that are bought, the strand that each one gets,
      nor the flower order.
    - **Always:** every string that hung the day before is either still up between the same anchors
      or listed to come down, and never both.
15. **A string doesn't wait where it would be in the way** on any day of the gap. Of two waiting
    strings that would touch, the lower-numbered stays.
    - **Always:** no unlit string hangs where that day's checks (rules 2 and 5) would find fault with
      it.
16. **Undo takes back the last 200 edits one by one,** and then goes to each plan that was replaced by
    the example, an empty courtyard or a file. If you undo past a replaced plan and then edit, Redo
    ends, and that plan becomes the last that Undo reaches.
    - **Always:** Undo can bring back a replaced plan until the page is closed or reloaded, or another
      tab edits the plan. The page says so before it replaces one.
17. **A crew sheet tells everything apart.** Garlands of one flower between the same anchors are named
    by their sag, and identical ones as "no. 1" and "no. 2". The sheet says where the stale flowers
    are, which day each garland's lengths came, how long each string is, and what's left in store. In
    its picture, anchors that are too close to label apart share a label that names them all, with a
    line to any that it doesn't cover.
18. **Backspace and Delete remove nothing while a menu is open.**

## The limits

- Stet's pages are experimental, and this one has been tried only in Chromium.
- Editing a later day can change an earlier day's sheet, and nothing says so. Once flowers are hung,
  the crew goes by their tags.
- Rule 13 doesn't always remake the fewest garlands.
- Strings are shared out with no thought of waiting. After a gap, a span may get a different string
  from the one that could have waited there, and two that waited together may swap sags.
- Lights doesn't say why a string couldn't wait.
- A crew sheet's two tables leave out unlit strings and their anchors. Its picture and its list of
  chores have them.
- A strand can hide in a tie. A 70 cm strand can lie against a longer one for its whole length and not
  be reported, and a long garland's far end can cross the first meter of one that shares its anchor.
- For a touch, Fix tries the later strand first, even if the other would have to move far less.
- Changing who takes a route resets its headroom and width to that traveler's usual ones.
- A pole has ties at one height. A second pole in the same place is reported, since its strands run
  into the taller one.
- In Design, one anchor's handle can cover another's.
- Panning and tilting the picture take a pointer. A keyboard can turn it and zoom it.
- Undo doesn't show a change that's on another day or another screen.
- On paper, a long word in a ceremony's name can hide that day's counts of lights, and only a crew
  sheet's first page names its day.
- A damaged save can't be got back from the page, which warns and shows the example. At the next edit
  the old text is kept in the browser as "wedding.unread", where only a programmer can get it.
- Each edit checks all five days again. That takes about a second with 120 strands side by side on
  every day, and about three with 440. Strands close above one another are slower: 60 of them, 8 cm
  apart, take five seconds or more.

## What's proved, and what's only tested

`stet prove` proves the claims, which hold for every plan. They say that an answer is right, and don't
rule out a crash or a long wait. `stet test` runs the tests, which hold for the plans that were tried.

Two things under all the proofs are only tested. One is **the geometry:** a curve's shape and length,
a strand's thickness, and where it crosses a route or meets a strand, a pole or the ground. The other
is **what the page shows,** including that each screen asks about the right day and flower. Page tests
read back the figures, lists and main drawings, and try mistaken entries, interrupted drags, a second
tab and full storage. Of printing, they check only that the example's tables and one large crew sheet
fit across A4, and that a sheet keeps its anchors' names and its warnings about headroom and sag.

### The checks

These are proved:

- A strand's length is its curve's, rounded up to a centimeter.
- A day is "All clear" only as rule 2 says, and every problem that's listed comes from one of that
  day's checks. No part of a route and no pair of strands is skipped, no height is rounded up by more
  than 0.0001 mm, and no more than a meter is let off for a tie, at a shared end.
- A sag that Fix finds passes every check for its strand. It finds none only if no whole centimeter
  from 0.05 m to 6.00 m would pass.

It's only tested that every problem is listed with the right figures, and that the search for a touch
skips nothing else. So are the totals, the headroom to spare, where Rehearse stops, and which strand
and which of the sags Fix picks.

### Flowers

These are proved:

- Each garland takes the fewest stock lengths that reach, and has all of them. Its spares are as rule
  11 says.
- Every length is accounted for as rule 4 says. A delivery is thrown out on the first morning that
  it's stale, and the list of where to find it is complete.
- A garland that's matched with one from the day before stays up, with the same lengths, exactly when
  they're all fresh. Every garland of the day before is in just one list: to leave up, to take down or
  to remake.
- No garland is made of newer lengths, and nothing is ordered, while older ones are left in store.
- The order has a line, with its cost, for each flower that a day needs. Its new and reused lengths
  are just what that day's garlands hold.

It's only tested that every garland is matched with its like, and which garland chooses first. So are
the order's totals, that its lines are in order with none twice, and the list of poles to take down.

### Lights

These are proved:

- Every strand of lights gets a string to itself, of the right kind and long enough. Its spares are
  as rule 11 says.
- Each string is the fewest steps that reach, and no more of a kind are bought than hang on that
  kind's busiest day.
- No string comes down or moves on the same day that another of its kind goes up in its place.
- A string reads "Stays up" exactly when it hung between the same anchors the day before, and "new
  sag" exactly when its sag changes. Any other that was up is due to come down.
- A string waits exactly when rules 14 and 15 allow, and touches no other that waits. It keeps its
  last sag, and waiting changes no string's length or jobs.

It's only tested which free string is chosen, that no strand gets two, and that no sag is changed for
nothing. So are whether a string reads "New" or "Reused", which of two waiting strings stays, and that
an unlit one isn't totaled, copied or selected.

### The crew sheet's picture

It's proved that no label is laid out over another, or over another's anchor. It's only tested that
each anchor's name is on a label, and fits it.

### The plan

These are proved:

- Every strand has two different anchors that exist, every pole is inside the courtyard, and every
  hook is on a wall. A hook that's moved to a wall is on that one.
- No run of edits, Undos and Redos forgets a plan that's marked as replaced, and after any edit it's
  among Undo's steps.
- Clearing a day removes all of its strands and routes, and none of another day's.
- Copying a day removes or changes no route, and adds none if the day already has one.

It's only tested that each way of replacing a plan marks it, and that Undo has 200 steps in the right
order. So are resizing, what a copy brings, and telling when it changes nothing. A save or a file is
checked each time that it's read, and it's tested that a damaged one is refused.

## The code

The code is in site/src, and `stet release` writes the site to site/dist. The folder rules/ has the
plan and all the arithmetic on it, and state/ has what's being worked on. The picture is in scene/,
the controls round it are in panels/, and the three sheets are in sheets/.

The page uses Stet's look, data tables, gestures, icons, uploads, tabs, menus, dialogs, toasts,
tooltips and shortcuts. It leaves three of Stet's parts:

- The frame of extra/zoomable pans at every drag, and here a drag moves an anchor or turns the
  courtyard. The page uses just its buttons.
- extra/undo forgets its oldest step, even if that's a replaced plan, and with no limit it would keep
  a whole plan for every edit.
- extra/panes would add nothing, since the sidebar gains nothing from being wider, and goes under the
  picture on a phone.
