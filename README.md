# Lights That Count Cars

Would smarter junctions help a jammed city? This page lets you paint timed lights, sensing lights and roundabouts onto one, and see which districts lock solid as traffic rises. The city has twelve districts and 864 junctions, and opens with about 18,000 cars on fixed routes. When full blocks wait on one another in a circle, that ring of gridlock is outlined in red.

Traffic comes in waves, and each is higher than the last. If you leave the city alone, the timed lights lock up within about two minutes. The roundabouts are the quickest at first, and then they lock too. The sensing lights last longest. This is a toy, whose timings were chosen by hand, so don't plan a real city by it.

Run this, and open http://127.0.0.1:8080 in a browser that has WebGPU.

    stet run

## An example

1. In a new tab, let the city play until its clock reads 2:00.
2. Choose "Sensing lights" and the "City" brush, and click the map.
3. Press "Start over", and let it play to 2:00 again.
4. Press "Compare runs". With its time at 2:00, it shows these figures, with the bold ones highlighted.

| Run | Trips wanted | Heard the news | Gave up at the driveway | Cars out | Arrived | Time per trip | Districts locked | Locked first |
|-|-|-|-|-|-|-|-|-|
| Run 1 | 119,956 | 115 | 45,515 | 26,106 | 48,220 | 29.9 s | 3 of 12 | Larkfield at 1:46 |
| This run | 119,956 | 0 | 36,508 | 23,225 | **60,223** | **26.1 s** | 0 of 12 | none |

## What you can do

- **Paint** timed lights (T), sensing lights (S) or roundabouts (R), on anything from one junction to the whole city. The roofs take their junction's color.
- **Undo** a slip, with the button or Ctrl+Z (Cmd+Z on a Mac). There's no Redo.
- **Zoom** with the wheel or a pinch. Drag the map with Move (M), the right button or two fingers.
- **Point at a junction** to watch it in the close-up, with the score of each phase, or **ride along** with one car.
- **Use the keyboard** in place of a pointer. Tab to the map, where the arrows move the brush, Enter paints, + and − zoom, and Shift with an arrow pans.
- **Set the traffic** yourself, pause (P), or change the pace.
- **Start over** with new cars, and the junctions as you've painted them. Then **compare runs,** or **run one again.**

## The rules

Each rule is given once, under one of two headings. A **proved** rule holds for every input, and is followed by the files that claim it. An **only tested** rule has been tried on some inputs.

### Cars

Six *ticks* make a second. Each side of a block has three lanes, for left, straight and right, and each holds ten cars. A block is *full* for a car when the lane that it needs there is full.

**Proved**

- No car enters a full block, so no lane has more than ten. No car shares a spot in a lane or stands inside a junction. Within a lane, a car moves up whenever the next spot is free. (lane.stet)
- No car disappears or jumps. Each that has set out is in a lane, or has parked. It leaves a lane only for the next one on its route, in the block that its turn leads to, or to park at the route's end. (streets.stet, trips.stet)
- A car fails to leave its driveway just when its lane is full, or has a car on its way in with more than a tick to go. (streets.stet)
- A tick rolls the cars once, parks those that have arrived, steps each junction once, and after that only adds cars. Nothing on the page has a car cross in any other way. (city.stet, app.stet)
- Of the viewer's orders, only "Start over" and "Run again" touch the cars, and a city never starts over by itself. (world.stet)

**Only tested**

- Each car takes the route that its driver wanted, which has one turn at most. In light traffic, every car arrives.
- Drivers hear the traffic news, and put off a trip into a stuck queue, unless that's in their own district and it has a ring. Nobody is put off before the first ring.
- The middles of the cars that are crossing a junction stay a car's width apart, even through paint and Undo.

### Junctions

A light has four *phases,* each of which turns some lanes green. A phase's *queue difference* adds up a score for each of those lanes. That's the cars in the lane, less those in the lane that its front car needs next, but never less than 0. If the front car will park there, nothing is taken off.

**Proved**

- Movements that cross, or merge into one street, never get green together. Each change of phase has three ticks of no green. (signal.stet)
- At a light, a waiting car goes just when it has a green and room ahead. There's room if its next lane isn't full, and it wouldn't cut in ahead of a car that's on its way there. (right_of_way.stet, junction.stet)
- A timed light keeps its cycle, which allows the phases 14, 6, 14 and 6 ticks of green. Every lane has a green in one of them. (signal.stet)
- A sensing light picks the phase with the greatest queue difference, to which an empty or blocked lane adds nothing. It chooses when it's built, at every 11th tick of a green, and from the second tick on whenever its own phase's difference is 0. It chooses at no other time. (sensing.stet)
- A roundabout has twelve places, and a car only enters if none is at its entrance, just past it or in the four places before it. While it's open, it leaves no car waiting that has such a gap and room ahead. (right_of_way.stet, junction.stet)
- A *closed* junction shows no green and lets no car in. Only paint and Undo close one. (junction.stet, app.stet)
- A freshly painted junction is closed for ten ticks, which is as long as a car inside can need to get out. A fresh light's cycle waits until it opens. (city.stet)
- How a junction begins at 0:00 doesn't depend on what's painted elsewhere. (city.stet)

**Only tested**

- A sensing light's phases take turns when they all score 0. At a roundabout, a block's lanes take turns.
- The circle that drivers give way to has its cars at the same places as their lanes do.
- Timed lights begin at scattered points of their cycle. Paint or Undo elsewhere doesn't change a timed light's place in it at 0:40, or how a freshly painted junction begins among the same cars.

### Gridlock

**Proved**

- Every ring is a real circle of blocked cars. Each of its lanes has ten cars, and the front one needs the ring's next lane. Nothing that cars or lights do can clear it. (gridlock.stet, streets.stet)
- Every ring is found within six ticks of closing, and stays found for the rest of the run. At first, its cars may still be rolling up to their last spots. (gridlock.stet, city.stet)

**Only tested**

- No ring is listed twice, and every queue that's stuck behind one is found.
- A district is *locked* from when its first ring is found, and its label gives that time.

### Undo

A *layout* is the kind of every junction. A *stroke* is all that's painted from a press until it lifts.

**Proved**

- Undo brings back exactly the layout from before the latest stroke, however many ticks have passed. (strokes.stet, world.stet)
- Each junction comes back as the stroke found it, so a light is just as far through the same phase. If no tick has passed, it's the same in every way. (strokes.stet, rules/undo.stet)
- Undo leaves alone the other junctions, the cars, the clock, the traffic setting and the run's record. Nor does paint change anything in the city but its junctions. (world.stet, city.stet)
- If the city has played on, a light comes back closed until any cars that are going round a roundabout there have left, and until three ticks have passed since another phase's green. Its cycle goes on meanwhile, so a green can be cut short. (rules/undo.stet, signal.stet)
- A roundabout that was gone for over ten ticks comes back closed until the junction is empty. (rules/undo.stet)
- "Start over" and "Run again" leave nothing to undo. (world.stet)

**Only tested**

- A junction waits no longer than those rules need, which is ten ticks at most. A roundabout that comes back sooner just has drivers give way to its own cars.
- A slip that's made and undone in one pause has no effect on the figures, whatever is painted before or after it.
- The latest twenty strokes can be undone, by button, keys or a tap. With nothing to take back, the button is disabled and the shortcut does nothing.
- One press of Enter is a stroke, however long it's held, unless it comes during a drag and is part of that. A stroke that changes no junction doesn't count.
- The shortcut ends a drag, which then neither paints nor moves the map. If that drag has changed nothing yet, the stroke before it is taken back.
- Undo leaves the kept runs alone. A reload keeps the paint as Undo left it, and leaves nothing to undo.

### Runs and their figures

A *run* begins when the page opens, or starts over. Its clock and figures count from the empty streets, so the city appears at 0:40. A trip that would go nowhere isn't counted. A driver *stays home* if they're put off by the news, or give up because their car fails to leave its driveway. Neither tries again.

**Proved**

- The trips that are wanted at a tick, and their routes, depend only on the tick and its traffic level. (city.stet)
- The trips wanted always equal the drivers who stayed home, plus the cars in the lanes, plus the cars that have parked. (figures.stet, city.stet)
- The time per trip is all the time that cars have been out, even those that still are, divided by the cars that have set out, to the nearest tenth of a second. (the same files)
- A run keeps the city's time, and records its real figures every ten seconds, up to 60:00. Nothing later changes those, or its first layout and traffic, or the times at which districts locked. (world.stet, run.stet)
- The list of kept runs takes a run, unchanged, just if it reached 0:50. It pushes out the oldest only when it has five, and forgetting one drops no other. A number never comes to stand for a different run. (logbook.stet)
- Nothing orders "Run again" without a yes, or a check that finds the layout safe. (app.stet)
- The comparison opens at the latest ten-second step that every run has reached, and goes up to the latest that any has, or 60:00 at most. (comparison.stet)

**Only tested**

- The traffic level is the one that you set. A driver who stays home is counted under the right reason. The time per trip is a dash until a car has set out.
- "Start over" and "Run again" put the run that they end on the list, "Forget" takes one off, and the list outlasts a reload.
- "Run again" brings back the layout and traffic that a run began with. Runs that begin alike and are left alone have the same figures, at any pace.
- "Run again" asks first, unless the present layout is the one asked for, or is the first layout of a run that's kept afterwards. That can be the run that it ends, but not one that this pushes out. Saying no, or Escape, changes nothing.
- The comparison's figures are all for one time that you pick, from 0:40 on. A run that fell short says how far it got. The district that locked first is named, with all that tie.
- Where two or more runs have figures, the most arrived and the least time per trip are highlighted. So are ties, and two times tie if they read the same.
- A run says when its paint or traffic was first changed, if that's before the chosen time. A change that you take back counts, and one that changes nothing doesn't.

### The page

**Proved**

- A junction's lights are packed for the GPU without loss, and a scene only asks for the outlines of real rings. (roads.stet, scene.stet)

**Only tested**

- The picture and the page show the simulation. Tests look for cars, lights, roofs, islands, the brush and a ride's route, and read back the figures, the charts and the comparison.
- An outline follows its ring's blocks and no others, until the city starts over.
- For the District brush, all of a label counts as its district, by mouse, finger or Enter, at any zoom.
- The keys paint and watch the same junctions as a mouse, and can work the comparison.
- Paint outlasts a reload, though the cars don't. Both outlast a lost GPU.
- On a laptop and a phone, Undo is in view, no label covers another, and no text in the comparison covers other text.

### Where the checks stop

The proofs don't say what's drawn, or that any car's wait ever ends. That a route stays inside the city is checked as the program runs, and so are a few dozen indexes and sums. A failure would panic, and the rules above are about ticks that finish. The page has only been run on Chromium's software GPU, so its frame rate on a real one hasn't been measured.

## Limits

### Those that affect the figures

- **A quicker layout can have fewer arrived,** since giving up at the driveway takes no jam. Held at 25%, roundabouts have shorter trips than timed lights, but more of their drivers give up, and at 5:00 the timed lights have the most arrived.
- **The traffic news decides how much locks solid.** Without it, the first ring would swallow the city. A district with no ring isn't called locked, however much of it is stuck.
- **A wait has no limit,** at a sensing light or a roundabout. A car can sit for minutes with room ahead.
- **A sensing light counts cars that are about to park,** though they need no green.
- **One full lane makes a block full,** for the cars that need that lane. Others can still drive along a block that's outlined in red.
- **Sensing lights don't always last longest.** With the traffic held at 150%, they lock before roundabouts do.
- **Undo doesn't turn back time.** A queue or a ring that formed while the slip was there stays.

### Those that can lose paint or runs

- **Paint and kept runs belong to their tab.** Closing it loses both, and a new tab begins afresh.
- **"Run again" on the oldest of five runs drops that very run,** if the current one has reached 0:50.
- **A slip pushes the oldest of twenty strokes out of reach,** even once it's undone.
- **A drag that leaves the map goes on painting,** out of sight.
- **An uneven pinch paints,** if the first finger slides about ten pixels before the second lands.

### Those of the controls

- **The shortcuts are off while the comparison is open,** including Undo's.
- **On a touch screen, Undo ignores a second finger** while the first is still drawing. Lift that one first.
- **While the GPU is lost, "Run again" waits for any pending paint** before it decides whether to ask.
- **With a mouse, "Ride along" doesn't start where you were pointing,** but at the junction that was last pressed, or in Old Town. Pressing one paints it, unless Move is chosen.
- **"Ride along" loses the keyboard's focus,** so a second Enter doesn't press "Get out".

### Those of the picture

- **Over a label, the close-up shows the junction under the pointer,** which may be in the district to the north.
- **A car that leaves a driveway only looks at its own lane.** So one that's fading in or out there can be drawn through another.
- **A light that's closed after Undo can show amber** for two ticks, with no green before it. No car goes on amber.
- **The comparison hides the toasts about rings** while it's open, since they would cover its figures.
- **On a phone, those toasts can cover Pause,** the other paces and the traffic slider.

## The code

These two commands check the rules. The tests take about a quarter of an hour, since the GPU is drawn in software.

    stet prove --thorough
    stet test --thorough --scripts

The code is all in site/src.

- rules/ has the traffic, which is kept in whole numbers. Start at `City.step`, in city.stet. Undo's waits are in undo.stet.
- world.stet turns the page's seconds and orders into the city's ticks, and strokes.stet keeps what Undo needs.
- run.stet records a run, logbook.stet keeps the latest five, and comparison.stet sets them side by side.
- scene/ has the map's geometry and the shaders.
- page/ has the views and the controls. Those send orders through orders.stet, and show what player.stet copies into readings.stet.

right_of_way.stet, the `spec fn`s and the tests' slow models say the rules again in their own terms, so that they can judge the code. Don't merge them with it. A Painting, which is a layout, and a Logbook are saved, so run `stet accept` if they or their parts change. A kept run stays comparable only while the simulation and its seeds stay the same.

The page uses Stet's look, icons, dialog, data table, tooltips, toasts, shortcuts, gestures and zoom buttons. It leaves out extra/zoomable's frame, which enlarges a finished picture and takes every drag, because this map is drawn afresh at each scale and a drag has to paint. Stet has no part for charts here, so both are drawn by hand.
