# Marigold Swags Over a Courtyard

A planner for the garlands and lights of a five-day wedding in one Jaipur courtyard. It hangs each
strand in its true curve, finds the ones that touch or dip into the path of the groom's horse, orders
the flowers by the day, and works out which light strings can stay up.

It's a web page with no server, written in Stet. **Stet's pages are experimental,** and this one has
been tried only in Chromium.

    stet run --watch    # serves it at http://127.0.0.1:8080 (needs Node 22.15 or later)
    stet test           # runs the tests, some of them in Chromium
    stet prove          # proves the claims
    stet release        # writes the site to site/dist

## Using it

It opens on an example wedding, with two mistakes left in the baraat.

- **Design.** Place poles and hooks, string between them, and drag a strand to set its sag. Draw a
  route, and give it a width and a headroom. *Checks* lists what's wrong, *Fix* picks a nearby sag
  that works, and *Rehearse* walks the horse up to whatever is in its way.
- **Flowers** has each day's delivery. Enter the florist's stock lengths, freshness and prices there,
  and each flower's allowance for tying.
- **Lights** follows each string through the five days: new, staying up (lit or unlit), reused or
  taken down. The lights' allowance is entered there.
- **Crew sheet** is one day on paper. It says where the stale flowers are, which garlands to leave up,
  take down or remake, which lights to leave up unlit, and which lights and poles to take down. Then
  it gives each strand's spares, each light string's length, the days that each garland's lengths
  came on, and what's left in store. Garlands of one flower between the same anchors are told apart
  by their sag, and identical ones as "no. 1" and "no. 2". In its picture, anchors that are too
  close to label apart share a label that names them all, with a line to any that it doesn't cover.

The plan is saved in the browser as you work. The Plan menu saves it to a file, resizes the courtyard
or starts afresh, and Help lists the keys. Backspace and Delete remove nothing while a menu is open.

## The rules

The brief left some of this open. What was decided here is in italics.

1. **A strand's length follows its curve,** a catenary, and is rounded up to a centimeter. *Sag is
   the drop halfway across, below the straight line between the anchors. Nothing is added for
   stretch or wind.*
2. **Headroom is checked wherever a strand crosses a route** of its day. *That means the route's
   whole width, to the strand's underside. A garland counts as 10 cm thick, and lights as 6 cm.*
   A day with strands and no route is never "All clear". With no problems it reads "No route", and
   with or without them its crew sheet says that headroom wasn't checked. A route whose stops are
   all in one spot goes nowhere, and its row under Routes says so. It's kept, copied and checked like
   any other, but a day with only such routes reads, and is warned about, as a day with none.
3. **Garlands are ordered in whole stock lengths, rounded up.** *Each strand is rounded up by itself,
   so no length is cut and shared.*
4. **Flowers are never reused beyond their days of freshness.** *The day of delivery is the first of
   them, the five days are consecutive, and flowers age in store as they do when hung.*
5. **Strands that touch are reported,** as are one on the ground or against a pole, and a pole in a
   route. *Two strands are let off for the first meter from an anchor that they share, or the first
   quarter of a short one. A miss of under 1 cm may count as a touch.*
6. **A light string is bought long enough for all of its jobs,** as the fewest whole steps that reach
   the longest. It stays up if the next day has the same lights between the same anchors, and of
   several there, as many stay up as the lesser of the two days' counts. Any other strand gets the
   shortest spare string of its kind that reaches, or else the longest, bought longer. A string is
   added only when none of its kind is spare. *Strings aren't cut or joined. The longest strand
   chooses first, but a string in place that's too short for all of those left goes to the shortest.
   One that already has the right sag is left alone, unless a deeper strand between the same anchors
   needs its length, because no other string that it could have would reach. It could have another
   strand's string, if the day's strings can then be shared out so that all of them reach.*
7. *Anchors are shared by all five days, and a pole that holds nothing on a day isn't put up that day.*
8. **Copying a day replaces only the strands.** A day that has any route keeps its routes exactly,
   and gains none. A day with none takes the other day's. A copy that changes nothing says so.
   *That's when the day already has the same strands, strung in the same order, and gains no route.*
9. **Fix takes the nearest step of 5 cm that works,** or if none does, the nearest whole centimeter.
   Of two as near, it takes the smaller.
10. **Each end has an allowance for tying,** from 0.00 m to 2.00 m: one for each flower, and one for
    all lights. A garland's stock lengths, or a light string, must reach the strand's length plus both
    allowances. The strand's own length, the totals and the checks leave them out. It's 0.00 m in new
    plans, the example, and old saves and files. *So an empty courtyard keeps the other terms, but not
    the allowances.*
11. **The spare is what's supplied less the strand's length,** and is wound on the anchors. A
    garland's is halved, with any odd centimeter at the lower-numbered anchor. Lights leave just the
    allowance there, and the rest at the other. The sag is the figure to go by, since a taut strand
    hangs much lower for the part of a centimeter that its length is rounded up by. So the crew sheet
    says to start from the spares, and take up more until the sag is right.
12. **A garland stays up** exactly when the next day has the same flower, anchors (either way round)
    and sag, and all of its lengths are still fresh then. It keeps those lengths. Identical garlands
    pair off from day to day in the order that they were strung. Every other garland comes down: its
    stale lengths are thrown out, and its fresh ones go to the store, ready for that same day.
13. **The garlands to be made take the store's oldest lengths first,** and then the day's delivery,
    so nothing is ordered while fresh lengths lie in store. The one whose unbroken run of days in the
    design ends soonest chooses first, and on a tie, the one strung first. **This doesn't always
    remake the fewest garlands.** *A strand keeps its turn when its sag or material is changed.*
14. **A light string with no job stays up, unlit,** if its next job is between the same two anchors
    (either way round), and both are there anyway on every day of the wait. A hook always is, and a
    pole is when that day's design uses it. It keeps its last sag, and waits for the whole gap or
    else comes down on the gap's first day. It's drawn faintly, but isn't part of those days'
    designs, so it isn't totaled, copied or selected there. Rule 6 shares out the strings first, and
    a wait changes none of that. *During a drag it follows its anchors, and whether it still waits is
    settled when the drag ends.*
15. *A string doesn't wait where it would be in the way. Rules 2 and 5 outrank rule 14, so it
    comes down on the gap's first day if, on any day of the gap, it would be too low for a route,
    on the ground, against a pole that's up, or touching a strand. Of two waiting strings that would
    touch, the lower-numbered stays. So Checks never has an unlit string to report. It does count one
    in the headroom to spare, and with no route the crew sheet says that headroom wasn't checked.*
    On a day with only unlit lights, Checks says so, and then speaks of headroom as on any other day.
    The day's tab reads "Bare".
16. **Undo takes back the last 200 edits one by one,** and beyond them it goes to each plan that was
    replaced, by the example, an empty courtyard or a file. The page says how long that lasts before
    it replaces one. *If you undo past a replaced plan and then edit, which ends Redo, that plan
    becomes the last that Undo reaches.*

These must always hold:

- A day is "All clear" only if it has a route that goes somewhere, and passes every check.
- Until the page is closed or reloaded, or another tab edits the plan, Undo can bring back a plan
  that was replaced.
- On each day, every length delivered so far is in exactly one place: one garland, the store, or
  thrown out. None hangs or is kept past its freshness.
- Every garland of the day before is either left up, with the same lengths, or listed to come down,
  and never both.
- A strand's length and its two spares add up to exactly what's supplied, and neither spare is less
  than the allowance.
- Leaving lights up changes neither the strings that are bought, the strand that each one gets, nor
  the flower order.
- Every light string that was hanging the day before is either still up between the same anchors or
  listed to come down, and never both.
- No unlit string hangs where that day's checks would find fault with it.

## Limits

- **Editing a later day can change an earlier day's sheet,** and nothing says so. Once flowers are
  hung, the crew goes by their tags.
- **Changing who takes a route resets its headroom and width** to that traveler's usual ones.
- **For a touch, Fix tries the later strand first,** even if the other would have to move far less.
- **A short strand can hide in a tie.** A meter is let off at a shared anchor, so a 70 cm strand can
  lie against a longer one for its whole length and not be reported. **A long garland can hide in a
  tie too,** where its far end crosses the first meter of a strand that shares its anchor.
- **Strings are shared out with no thought of waiting.** After a gap, a span may get a different
  string from the one that could have waited there, and two that waited together may swap sags.
- **Lights doesn't say why a string couldn't wait.**
- **A crew sheet's two tables leave out unlit strings and their anchors.** Its picture and its list
  of chores have them.
- **In Design, one anchor's handle can cover another's.**
- **Undo doesn't show a change that's out of sight,** on another day or another screen.
- **On paper, a long word in a ceremony's name can hide that day's counts of lights,** and only a
  crew sheet's first page names its day.
- **A pole has ties at one height.** A second pole in the same place is reported, since its strands
  run into the taller one.
- **A damaged save can't be got back from the page.** It warns and shows the example. At the next
  edit the old text is kept in the browser as "wedding.unread", where only a programmer can get it.
- **Panning and tilting the picture take a pointer.** A keyboard can turn it and zoom it.

## What's proved, and what's only tested

What's proved holds for every plan, and what's tested holds for the plans that were tried. The claims
are in site/src/rules, but for one in scene/labels.stet. They say that an answer is right, and don't
rule out a crash or a long wait. Two gaps apply to all of them:

- **The geometry is only tested:** the shape and length of a curve, how thick a strand is, and where
  it crosses a route or meets a strand, a pole or the ground. Tests compare these with textbook values
  and with measuring along generated strands. The proofs take those measurements on trust.
- **What the page shows is only tested,** including its drawings, its words, and that each screen
  asks about the right day and flower.

### The checks

| Proved | Only tested |
|-|-|
| A strand's length is its curve's, rounded up to a centimeter. | The totals by material. |
| A day is "All clear" only if it has a route that goes somewhere, and each strand has the headroom wherever it crosses each of the day's routes. No part of a route is skipped, and no height is rounded up by more than 0.0001 mm. | |
| A day is "All clear" only if every two of its strands were checked, and don't touch. No more than a meter is let off for a tie, and only at an end that they share. | That the search for a touch skips nothing else. |
| A day is "All clear" only if no strand is on the ground or against a pole that's up, and no such pole is in a route. | |
| Every problem that's listed comes from one of those checks, on that day. | That a day with several problems lists them all, and the figures of each. |
| A sag that Fix finds passes all of those checks for its strand. It finds none only if no whole centimeter from 0.05 m to 6.00 m would pass. | That it's the nearest, and a step of 5 cm where one works. That both strands of a touch are tried. |
| | That Rehearse stops before a low strand. |

### Flowers

| Proved | Only tested |
|-|-|
| Each garland takes the fewest whole stock lengths of its own flower that reach its length and both allowances. A day's new and reused lengths add up to exactly what its garlands take. | |
| A garland's length and its two spares add up to exactly what's supplied, and neither spare is less than the allowance. They're halves, with any odd centimeter at the lower-numbered anchor. | |
| On each day, every stock length delivered so far is in one garland, in store or thrown out. None hangs or is kept after its last fresh day, and none is thrown out sooner. Each garland of the design has all of its lengths. | |
| A garland stays up only if the day before had one with the same flower, anchors and sag, whose lengths are all still fresh. It keeps those lengths. | That every garland which could stay up is matched with its like from the day before, either way round and in the order strung. Once it's matched, staying up is proved. |
| No garland is made of newer lengths while older ones are left in store, and nothing is ordered while any are left there. | Which garland chooses first. |
| The order has a line for each flower that a day needs, with its cost. Its reused counts are what that day's garlands hold. | That no line is there twice, the order of the lines, and the totals. |
| Every garland of the day before is in just one list: to leave up, to take down, or to remake. | The list of poles to take down. |
| A delivery is thrown out on the first morning that it's stale, and the list of where to find it accounts for every length. | |

### Lights

A string's *jobs* are the strands that it's hung as, one a day at most.

| Proved | Only tested |
|-|-|
| Every strand of lights gets a string to itself on its day, of the right kind, and long enough with both allowances. | Which spare string is chosen, and that no strand gets two. |
| Each string is the fewest whole steps that reach its longest job. No more of a kind are bought than hang on that kind's busiest day. | |
| A strand's length and its two spares add up to exactly its string's length. The lower-numbered anchor has just the allowance, and the other has at least that. | |
| No string comes down or moves on the same day that another of its kind goes up in its place. This says nothing about a later day (see Limits). | That no sag is changed for nothing from one day's job to the next day's, which is compared with every other way to share out that day's strings. |
| A string reads "Stays up" exactly when it hung between the same anchors the day before, lit or not, and "new sag" exactly when its sag changes. | Whether a string that's put up reads "New" or "Reused". |
| Every string that hung the day before, lit or not, is either still up between the same anchors or due to come down, and never both. | |
| A string is left up unlit only for the whole gap between two of its jobs on the same anchors, and keeps its last sag. That changes no string's length or jobs. | That an unlit string is left out of totals and copies, and can't be selected. |
| On each day that a string is unlit, both anchors are there anyway. It passes that day's checks, and touches no other unlit string. | Which stays, of two that would touch. |
| A string does stay up unlit if its own next job is on the same anchors, and it would meet the row above on every day between. Its next job may be elsewhere, even when those anchors get the same lights again (see Limits). | |

### The plan

| Proved | Only tested |
|-|-|
| Every strand has two different anchors that exist, every pole is inside the courtyard, and every hook is on a wall. A hook that's moved to a wall is on that one. | Resizing. That a damaged save or file is refused, which is checked as each is read. |
| No run of edits, Undos and Redos forgets a plan that's marked as replaced, and after any edit it's among Undo's steps. | That each way of replacing a plan marks it, and the order of the steps. |
| Clearing a day removes all of its strands and routes, and none of another day's. | |
| Copying a day removes or changes no route, and adds none if the day already has one. | That it copies the strands, and the routes for a day with none. Telling when it changes nothing. |

Page tests read back the figures, lists and main drawings, and try mistaken entries, interrupted
drags, a second tab and full storage. Of printing, they check only that the example's tables and one
crew sheet with large figures fit across A4, that a sheet still says when headroom wasn't checked and
to go by the sag, and that its picture's names can be read. It's proved that no two of that picture's
labels are laid out to overlap, or one over another's anchor. That each anchor's name is on one, and
fits it, is only tested.

Each edit checks all five days again. With 120 strands side by side on every day that takes about a
second, and with 440 about three. Strands close above one another are slower: 60 of them, 8 cm apart,
take five seconds or more.

## The code

| In site/src | |
|-|-|
| rules/ | The plan, the geometry, the ordering, the changeover, the waits and Undo's steps, with no vars or views |
| state/ | The saved plan and Undo, the tools, the pointer, the view and the rehearsal |
| scene/ | The picture of the courtyard, and the arithmetic of pointing at it |
| panels/ | The controls round the picture |
| sheets/ | The flower order, the light rota and the crew sheet |

It uses Stet's look, data tables, gestures, icons, uploads, tabs, menus, dialogs, toasts,
tooltips and shortcuts. These parts were left:

- **extra/zoomable's frame** pans at every drag, and here a drag moves an anchor or turns the
  courtyard. The page uses its buttons, and extra/gestures, which lies under it.
- **extra/undo** forgets its oldest step, even if that's a replaced plan, and with no limit it would
  keep a whole plan for every edit.
- **extra/panes**, since the sidebar gains nothing from being wider, and goes under the picture on a
  phone.
