# Marigold Swags Over a Courtyard

A planner for the garlands and lights of a five-day wedding in one Jaipur courtyard. It hangs each
strand in its true curve, finds the ones that touch or dip into the path of the groom's horse, orders
the flowers by the day, and works out which light strings can stay up.

It's a web page with no server, written in Stet. **Stet's pages are experimental,** and this one has
been tried only in Chromium.

    stet run --watch    # serves it at http://127.0.0.1:8080 (needs Node 22.15 or later)
    stet test           # runs the tests, some of them in Chromium
    stet prove          # proves the claims
    stet release        # writes the site to site/dist

## Using it

It opens on an example wedding, with two mistakes left in the baraat.

- **Design.** Place poles and hooks, string between them, and drag a strand to set its sag. Draw a
  route, and give it a width and a headroom. *Checks* lists what's wrong, *Fix* picks the nearest sag
  that works, and *Rehearse* walks the horse up to whatever is in its way.
- **Flowers** has each day's delivery. Enter the florist's stock lengths, freshness and prices there.
- **Lights** follows each string through the five days: new, staying up, reused or taken down.
- **Crew sheet** is one day on paper, with what to throw out and take down first.

The plan is saved in the browser as you work. The Plan menu saves it to a file, resizes the courtyard
or starts afresh, and Help lists the keys.

## The rules

The brief left some of this open. What was decided here is in italics.

1. **A strand's length follows its curve,** a catenary, and is rounded up to a centimeter. *Sag is
   the drop halfway across, below the straight line between the anchors. Nothing is added for knots,
   stretch or wind.*
2. **Headroom is checked wherever a strand crosses a route** of its day. *That means the route's
   whole width, to the strand's underside. A garland counts as 10 cm thick, and lights as 6 cm.*
3. **Garlands are ordered in whole stock lengths, rounded up.** *Each strand is rounded up by itself,
   so no length is cut and shared.*
4. **Flowers are never reused beyond their days of freshness.** *The day of delivery is the first of
   them, the five days are consecutive, and flowers age in store as they do when hung.*
5. **Strands that touch are reported,** as are one on the ground or against a pole, and a pole in a
   route. *Two strands are let off for the first meter from an anchor that they share, or the first
   quarter of a short one. A miss of under 1 cm may count as a touch.*
6. **A light string stays up** if the next day has the same lights between the same anchors, and it's
   long enough. *Otherwise it can move to any span that it reaches. Strings aren't cut or joined, and
   leaving one up comes before needing the fewest.*
7. *Anchors are shared by all five days, and a pole that holds nothing on a day isn't put up that day.*

## What's proved, and what's only tested

The claims are in site/src/rules, and are about calls that return.

| Proved | Only tested |
|-|-|
| | The curve, its length and its lowest point. They're compared with textbook values, and with measuring along generated curves. |
| A day has no problems listed only if every crossing that was found, of each of its strands with each of its routes, has that route's headroom. | Finding the crossings and their heights, which is compared with a walk along generated strands. Also that there are no false alarms. |
| Each strand takes the fewest whole stock lengths that reach its length as worked out above. A day's new and reused lengths add up to exactly what its strands take. | The costs, and the order as it's listed and copied. |
| No length is reused after its last fresh day, no more is reused than was delivered, and nothing is ordered while fresh lengths lie unused. | That the oldest are reused first, and the reminders to throw flowers out. |
| Every strand of lights gets a string to itself on its day, of the right kind and long enough. A string is said to stay up exactly when it hung between the same anchors the day before. | Which string is chosen, including that one in place is preferred, and that no strand gets two. |
| Every strand has two different anchors that exist, every pole is inside the courtyard, and every hook is on a wall. | That a saved plan or a file that breaks this is refused. |
| | Touching, the ground, poles in the way, Fix and Rehearse. |

Nothing that's drawn is proved. Page tests read back the figures, lists and main drawings, and try
mistaken entries, interrupted drags, a second tab and full storage. Printing was only looked at.

## The code

| In site/src | |
|-|-|
| rules/ | The plan, the geometry and the ordering, with no vars or views |
| state/ | The saved plan and Undo, the tools, the pointer, the view and the rehearsal |
| scene/ | The picture of the courtyard, and the arithmetic of pointing at it |
| panels/ | The controls round the picture |
| sheets/ | The flower order, the light rota and the crew sheet |

It uses Stet's look, data tables, gestures, undo, icons, uploads, tabs, menus, dialogs, toasts,
tooltips and shortcuts. These parts were left:

- **extra/zoomable's frame** pans at every drag, and here a drag moves an anchor or turns the
  courtyard. The page uses its buttons, and extra/gestures, which lies under it.
- **extra/panes**, since the sidebar gains nothing from being wider, and goes under the picture on a
  phone.
