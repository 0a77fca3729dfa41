# Reviews

## 2027-01-08, of 7876e97

Two bugs, both in Undo. I found no break of the traffic rules, and no panic.

### Bugs

**1. A slip that's undone in the same pause changes the run's figures, if anything is painted after it.**

- *Input.* In a new tab, pause at 1:00. Paint the whole city with roundabouts, and undo. Then paint Old Town with timed lights, with the District brush. Play on to 2:00, and open "Compare runs".
- *Right answer.* The figures of the same run without the slip. README.md says that "a slip that's made and undone in one pause has no effect on the figures".
- *What it did.* The figures differ, and the comparison highlights the run with the slip as the best. Both say "changed at 1:00", so nothing tells them apart. I ran the one without the slip twice, and it gave the same figures each time.

| At 2:00 | Heard the news | Driveway blocked | Cars out | Arrived | Time per trip |
|-|-|-|-|-|-|
| Without the slip | 152 | 45,820 | 26,246 | 47,738 | 30.1 s |
| With it | 153 | 45,718 | 26,249 | 47,836 | 30.0 s |

**2. On a touch screen, Undo does nothing while a stroke is being drawn.**

- *Input.* On a touch screen of 390 by 844, in Chromium, pause, and choose the District brush and roundabouts. Drag a finger within Northgate, and keep it down. Tap Undo, which is enabled, with a second finger. Then move the first finger into Old Town, and lift it.
- *Right answer.* The opening layout, with 288 of each kind. The ticket says "If a stroke is still being drawn, Undo ends it and takes it back", and README.md that Undo "also ends a drag". A phone has no other way to ask for that.
- *What it did.* It ignored the tap, and the drag went on to paint Old Town. That left 216 timed lights, 216 sensing lights and 432 roundabouts. The same tap worked once the first finger had lifted.

### For the owner to decide

- **One changed junction retimes the timed lights across the city, in the next run.** Paint just the northwest corner with a sensing light, and start over. Then 282 of the other 287 timed lights are at another point of their cycle. Lantern Hill, far away, locks at 1:28 and not 1:37, Larkfield at 1:46 and not 2:15, and Millpond at 2:20 and not 1:43. By 2:00, 682 fewer cars have arrived. Three other junctions near that corner each gave those same three times. A viewer would blame their one light, and neither the page nor README.md warns them. Should the lights that weren't repainted keep their timing?
- **"Run again" can lose a layout for good, in one click.** Paint Northgate during a run, and press "Run again" on a kept one. The ended run is kept with only its first layout, and there's nothing to undo, so the paint can't be had back. README.md does say that it replaces the paint. Should it ask first?
- **"Run again" on the oldest of five runs drops that very run,** if the current one has reached 0:50. So it's gone just as you want to compare with it.
- **A drag that leaves the map goes on painting, out of sight.** Zoomed in, with the One brush, a drag of 300 pixels past the map's left edge repainted three more junctions.
- **A wait has no limit,** as you've already accepted. In the opening run's first ten minutes, the longest wait with room ahead was 1:53 at a sensing light, 0:24 at a roundabout and 0:08 at a timed light.

### What I tried

- **On the page,** with the software GPU: double clicks on "Forget", "Run again" and "Close", the zoom buttons at their limits, a canceled touch, paint and Undo while the GPU was lost, traffic at 0% and 150%, and 120 random steps with five hour-long runs kept. I looked at the layout on a laptop and on a phone both ways up, and at the map with rings, from far and near.
- **The proved rules,** in a native build: two runs of 1,500 ticks at 150%, with random strokes and undos. No greens crossed, phases kept three ticks apart, no lane overfilled, no car was lost or doubled, every ring was real, and each Undo brought back its layout. The opening run also went past 60:00 without trouble.
- **Not tried:** a real GPU, a real phone, and any browser but Chromium.
