# Reviews

## 2027-01-08, of 7876e97

Two bugs, both in Undo. I found no break of the traffic rules, and no panic.

### Bugs

**1. A slip that's undone in the same pause changes the run's figures, if anything is painted after it.**

- *Input.* In a new tab, pause at 1:00. Paint the whole city with roundabouts, and undo. Then paint Old Town with timed lights, with the District brush. Play on to 2:00, and open "Compare runs".
- *Right answer.* The figures of the same run without the slip. README.md says that "a slip that's made and undone in one pause has no effect on the figures".
- *What it did.* The figures differ, and the comparison highlights the run with the slip as the best. Both say "changed at 1:00", so nothing tells them apart. I ran the one without the slip twice, and it gave the same figures each time.

| At 2:00 | Heard the news | Driveway blocked | Cars out | Arrived | Time per trip |
|-|-|-|-|-|-|
| Without the slip | 152 | 45,820 | 26,246 | 47,738 | 30.1 s |
| With it | 153 | 45,718 | 26,249 | 47,836 | 30.0 s |

**2. On a touch screen, Undo does nothing while a stroke is being drawn.**

- *Input.* On a touch screen of 390 by 844, in Chromium, pause, and choose the District brush and roundabouts. Drag a finger within Northgate, and keep it down. Tap Undo, which is enabled, with a second finger. Then move the first finger into Old Town, and lift it.
- *Right answer.* The opening layout, with 288 of each kind. The ticket says "If a stroke is still being drawn, Undo ends it and takes it back", and README.md that Undo "also ends a drag". A phone has no other way to ask for that.
- *What it did.* It ignored the tap, and the drag went on to paint Old Town. That left 216 timed lights, 216 sensing lights and 432 roundabouts. The same tap worked once the first finger had lifted.

### For the owner to decide

- **One changed junction retimes the timed lights across the city, in the next run.** Paint just the northwest corner with a sensing light, and start over. Then 282 of the other 287 timed lights are at another point of their cycle. Lantern Hill, far away, locks at 1:28 and not 1:37, Larkfield at 1:46 and not 2:15, and Millpond at 2:20 and not 1:43. By 2:00, 682 fewer cars have arrived. Three other junctions near that corner each gave those same three times. A viewer would blame their one light, and neither the page nor README.md warns them. Should the lights that weren't repainted keep their timing?
- **"Run again" can lose a layout for good, in one click.** Paint Northgate during a run, and press "Run again" on a kept one. The ended run is kept with only its first layout, and there's nothing to undo, so the paint can't be had back. README.md does say that it replaces the paint. Should it ask first?
- **"Run again" on the oldest of five runs drops that very run,** if the current one has reached 0:50. So it's gone just as you want to compare with it.
- **A drag that leaves the map goes on painting, out of sight.** Zoomed in, with the One brush, a drag of 300 pixels past the map's left edge repainted three more junctions.
- **A wait has no limit,** as you've already accepted. In the opening run's first ten minutes, the longest wait with room ahead was 1:53 at a sensing light, 0:24 at a roundabout and 0:08 at a timed light.

### What I tried

- **On the page,** with the software GPU: double clicks on "Forget", "Run again" and "Close", the zoom buttons at their limits, a canceled touch, paint and Undo while the GPU was lost, traffic at 0% and 150%, and 120 random steps with five hour-long runs kept. I looked at the layout on a laptop and on a phone both ways up, and at the map with rings, from far and near.
- **The proved rules,** in a native build: two runs of 1,500 ticks at 150%, with random strokes and undos. No greens crossed, phases kept three ticks apart, no lane overfilled, no car was lost or doubled, every ring was real, and each Undo brought back its layout. The opening run also went past 60:00 without trouble.
- **Not tried:** a real GPU, a real phone, and any browser but Chromium.

## 2027-01-08, of 1985031

A second review, which looked where the one above didn't. The code is the same, so both of its bugs are still there. I found two more, both small, and no lost data or panic.

### Bugs

**1. With the District brush, tapping a district's name paints another district.**

- *Input.* In a new tab, on a touch screen of 390 by 844, pause, and choose the District brush and timed lights. Tap the middle of the words "Corn Market".
- *Right answer.* Corn Market gets the timed lights, or at worst nothing changes. That's the district that the viewer touched by name, and a finger gets no outline of the brush to warn it otherwise.
- *What it did.* It painted all of Old Town, and left Corn Market alone. I tapped the middle of all twelve names, and none painted its own district. Eight painted the one to the north, and the four in the top row did nothing. With a mouse, the upper half of a name does the same, and the lower half paints the right district. Undo brings back the paint, but the run still counts as changed.

**2. A light that's waiting after Undo turns amber, with no green before it.**

- *Input.* In a new tab, pause, and start over. Paint the whole city with roundabouts, play to the first tick of 0:50, pause, and undo. Point at Northgate's junction in the eighth column and the third row, and play slowly.
- *Right answer.* Red throughout the wait. README.md says that "a light stays red until any cars that are going round a roundabout there have left".
- *What it did.* In the close-up, four lanes went from red to amber and back to red, while two cars were still going round. In a native build of the same steps, 216 of the 576 lights that came back went from red to amber in their wait. It lasts two ticks, and only the picture is wrong, since no car goes on amber.

### For the owner to decide

- **In light traffic, the slower layout can be highlighted for the most arrived.** Hold the traffic at 25%, and run a city of timed lights and one of roundabouts to 5:00. Neither locks, and the table below is what the comparison shows. The timed lights win only because fewer of their drivers give up at the driveway. That doesn't take a full lane: at 10% with roundabouts, 981 of 12,226 drivers had given up by 2:00, though no lane ever had more than five cars. README.md says that a car "only needs room in its own lane", so a viewer would take "driveway blocked" to mean a jam. Should a driver wait a moment for a passing car, or should the page explain it?

| At 5:00 | Driveway blocked | Arrived | Time per trip |
|-|-|-|-|
| Timed lights | 8,452 | **61,611** | 26.2 s |
| Roundabouts | 13,972 | 58,804 | **16.6 s** |

- **An uneven pinch paints.** With the City brush, a first finger that slid 12 pixels before the second landed repainted the whole city. At 8 pixels it didn't. Should a second finger that lands so soon take the stroke back?
- **On a phone, the toasts about rings cover Pause,** just when you'd want to stop and look. At 390 by 844, two toasts cover all the pace buttons, and most of the traffic slider.
- **With a mouse, "Ride along" doesn't start from the junction that you were watching.** Point at one in Salt Quay, and go to the button. The close-up jumps back to the junction that was last pressed, or to Old Town, and the ride starts there. Pressing a junction first paints it, unless Move is chosen.
- **"Ride along" loses the keyboard's focus,** so a second Enter doesn't press "Get out".

### What I tried

- **The built site in Chromium,** with the software GPU, driven by the browser's own input events: the wheel, the right and middle buttons, two buttons at once, a pen, and Ctrl+Z with Caps Lock or a Russian layout. I also opened the comparison during a drag, pressed shortcuts after "Forget" and after closing it, held Enter on "Start over", and left the page and came back. I looked at the bridges from near, and at the map on a 5K screen.
- **A run at Fast to 10:00,** with the comparison open. It kept its chosen time, no toasts piled up behind it, and the script's memory stayed under 14 MB.
- **Gridlock, judged by its effect,** in a native build. I jammed four random layouts at 150%, and then gave each 3,000 ticks with no new trips. Every car that was left was in a lane marked as stuck, and no lane that had been marked before lost its front car.
- **Rides,** from all 864 junctions for 1,200 ticks. None lost its car, or went on after it had parked.
- **README.md's opening story** holds for 25 minutes of waves, on the opening layout and on a city of each kind. With the traffic held at 150%, sensing lights lock before roundabouts do, at 1:25 and not 1:39.
- **Not tried:** a real GPU, a real phone, and any browser but Chromium. As the issue asked, I didn't check what README.md calls proved.
