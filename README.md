# Lights That Count Cars

A city at night, drawn in the browser by WebGPU. It has twelve districts and 864 junctions. It opens with about 18,000 cars, each on a fixed route, and tens of thousands more pile up as it jams. Traffic comes in waves, and each is higher than the last. When full blocks wait on one another in a circle, that ring of gridlock is outlined in red.

If you leave it alone, the timed lights lock up within about two minutes. The roundabouts are the quickest at first, and then they lock too. The sensing lights last longest. This is a toy, whose timings were chosen by hand, so don't plan a real city by it.

    stet run    # serves it at http://127.0.0.1:8080

## What you can do

- **Paint** timed lights (T), sensing lights (S) or roundabouts (R), on one junction or on the whole city. The roofs take their junction's color. For the District brush, all of a district's label counts as that district. The paint outlasts a reload, though the cars don't, and a new tab begins afresh.
- **Undo** a slip of the brush, with the button or Ctrl+Z (Cmd+Z on a Mac).
- **Zoom** with the wheel or a pinch, until you can see single cars. Drag with Move (M), the right button or two fingers.
- **Point at a junction** to watch it in the close-up, with the score of each of its phases.
- **Use the keyboard** in place of a pointer. Tab to the map, where the arrows move the brush and the close-up, Enter paints, + and − zoom, and Shift with an arrow pans.
- **Ride along** with one car, and see its route.
- **Set the traffic** yourself, pause (P), or change the pace.
- **Start over,** with the junctions as you've painted them. That begins a new run, with new cars, which is the only way to be rid of a ring.
- **Compare runs** side by side, on the same drivers and at the same time on the clock.

## How it works

Each side of a block has three lanes, for left, straight and right, and each holds ten cars. A block is *full* for a car when the lane that it needs there is full.

A timed light goes through four phases in a fixed cycle. At a roundabout, drivers wait for a gap in the circle. A sensing light gives each phase a *queue difference*. For each lane that the phase would serve, that counts the cars in it, less the cars in the lane that its front car needs next, but never less than 0. If the front car will park there, nothing is taken off.

Drivers never change their routes. But they hear the traffic news before they leave, and put off a trip into a stuck queue, unless that's in their own district and it has a ring. Without this, the first ring would swallow the whole city.

## Undo

**A stroke** is all that's painted from one press of the mouse or a finger until it lifts, or by one press of Enter, however long that's held. An Enter during a drag is part of the drag. A stroke that changes no junction doesn't count.

Undo takes back the latest stroke, and so on through the latest twenty, at any pace and however old they are. Its shortcut also ends a drag, which then neither paints nor moves the map. If that drag hasn't yet changed anything, the stroke before it is taken back. With nothing to take back, Undo does nothing. There's no Redo. "Start over", "Run again" and a reload leave nothing to undo, and the paint that outlasts a reload is as Undo left it.

**Each junction comes back as it was when the stroke reached it:** the same kind, and for a light the same phase, just as far through it. Other junctions, the cars, the clock, the traffic setting and the kept runs are left alone. So a slip that's made and undone in one pause has no effect on the figures, whatever is painted before or after it, though it still counts for "changed at".

**It carries on at once, unless that would send cars into each other.** If the city has played on, the slip may have let cars in, and the rules that keep them apart come first.

- A light gives no green until any cars that are going round a roundabout there have left, and until three ticks have passed since another phase had green there. Its cycle goes on meanwhile.
- A roundabout stays closed until the cars inside have left. If the stroke is ten ticks old or less, those are its own cars, so it just has drivers give way to them.

Neither wait is over ten ticks, which is under two seconds on the clock.

## Comparing runs

**The clock.** A run begins when the page opens, or at "Start over". Six ticks make a second. The clock counts from the empty streets, so the city appears at 0:40. A locked district's label says when its first ring was found.

**The same drivers.** The trips that are wanted at a tick, and their routes, depend only on the tick and the traffic level then. Runs that begin alike and are left alone have the same figures, at any pace.

**The same start.** Painting or undoing at one junction never changes how another begins, in this run or the next, except by way of the cars. Timed lights begin at scattered points of their cycle, so they don't all change together.

**The figures** count from 0:00.

- *Trips wanted* always equal the drivers who stayed home, plus the cars out, plus the cars arrived. One that would go nowhere isn't a trip.
- A driver who *stays home* was put off by the news, or else gave up at the driveway. Neither tries again.
- A driver *gives up at the driveway* if the lane that they need is full, or if another car is still on its way into it, from the junction behind or from another driveway. That takes no jam, and happens even in light traffic. So a quicker layout can have fewer arrived. Held at 25%, a city of roundabouts has shorter trips than one of timed lights, but more of its drivers give up, and at 5:00 the timed lights are highlighted for the most arrived.
- *Time per trip* is all the time that cars have spent on the streets, even those still out, divided by the cars that have set out. It's a dash if none has.
- The district that *locked first* is named with its time, and so are all that tie with it.

**Kept runs.** "Start over" keeps the run that it ends, if that reached 0:50. The latest five are kept, and outlast a reload. A kept run's figures and its number never change, and no number is used twice in a tab.

**"Run again"** starts over with the layout and the traffic setting that a run began with. So it replaces your paint, and keeps the run that it ends. It asks first, unless the city's present layout is the one asked for, or is the first layout of a run that's kept afterwards. That can be the run that it ends, but not one that this pushes out. Saying no, or Escape, changes nothing.

**Side by side.** All the figures are for one time, which you pick in steps of ten seconds, from 0:40 up to the longest run's time, or 60:00 at most. It opens at the latest step that every run has reached. A run that hasn't reached that time says how far it got. Where two or more have figures, the most arrived and the least time per trip are highlighted. Ties are too, and two times tie if they read the same to one decimal.

A run says "changed at 2:15" if that's when its paint or its traffic setting was first changed, and that's before the chosen time. A stroke that changes no junction doesn't count, but a change that you take back does.

## Limits

- **A wait has no limit.** At a sensing light the greatest difference always wins, so a car can sit there for minutes with room ahead. Roundabouts have no limit either.
- **A sensing light counts cars that are about to park,** though they need no green.
- **One full lane makes a block full,** for the cars that need that lane. So other cars can still drive along a block that's outlined in red.
- **Drivers hear the traffic news,** and that decides how much locks solid. A district is only called "locked" if a ring passes through it, however much of it is stuck.
- **A car that leaves a driveway only looks at its own lane.** So now and then one is drawn through another as it fades in.
- **The comparison hides the toasts about rings** while it's open, since they would cover its figures.
- **Paint belongs to its tab,** as kept runs do. Closing the tab loses both.
- **The shortcut for Undo is off while the comparison is open,** as the other shortcuts are.
- **Undo doesn't turn back time.** A queue or a ring that formed while the slip was there stays.
- **On a touch screen, Undo ignores a second finger** while the first is still drawing a stroke. Lift that one first.
- **A light that's waiting after Undo can show amber** for two ticks, with no green before it. No car goes on amber.
- **"Run again" on the oldest of five runs drops that very run,** if the current one has reached 0:50.
- **A drag that leaves the map goes on painting,** out of sight.
- **An uneven pinch paints,** if the first finger slides about ten pixels before the second lands.
- **On a phone, the toasts about rings can cover Pause,** the other paces and the traffic slider.
- **With a mouse, "Ride along" doesn't start from the junction that you were pointing at,** but from the one that was last pressed, or from Old Town. Pressing one paints it, unless Move is chosen.
- **"Ride along" loses the keyboard's focus,** so a second Enter doesn't press "Get out".
- **Sensing lights don't always last longest.** With the traffic held at 150%, they lock before roundabouts do.

## The rules

These are **proved** of the simulation, in site/src/rules. A tick is a sixth of a second on the clock.

- **Crossing movements never get green together,** and nor do two that merge into one street. Each change of phase has three ticks of no green. (signal.stet)
- **A repainted junction lets no car in for ten ticks,** which is as long as a car that's inside can need to get out. One that Undo brings back has its own rules, below. (city.stet, junction.stet)
- **At a light, a waiting car goes just when it has a green and room ahead.** There's room if its next lane isn't full, and it wouldn't cut in ahead of a car that's still on its way there. Within a lane, a car moves up whenever the next spot is free. (right_of_way.stet, junction.stet, lane.stet)
- **A timed light keeps its cycle,** with greens of 14, 6, 14 and 6 ticks. Every lane has a green in one of them. Only a wait after Undo can cut a green short. (signal.stet)
- **A sensing light picks the phase with the greatest queue difference,** counting each lane that the phase turns green once, and no other. A lane that's empty or blocked adds nothing. The light chooses when it's built, at every 11th tick of a green, and from the second tick on whenever its own phase's difference is 0. It changes at no other time. One that Undo brings back has its old phase until it next chooses. (sensing.stet)
- **A driver gives way at a roundabout.** The circle has twelve places, and a car only enters if none is at its entrance, just past it or in the four places before it. Once it's open, no waiting car is left behind that still has such a gap, and room ahead. (right_of_way.stet, junction.stet)
- **No car enters a full block.** No lane ever has more than ten cars, no two cars share a spot in a lane, and no car stands inside a junction. (lane.stet)
- **No car disappears, or jumps.** The cars that have set out always equal those in the lanes plus those that have parked. A car leaves a lane only for the next one on its route, which is in the block that its turn leads to, or to park at the route's end. Of the viewer's orders, only "Start over" and "Run again" touch the cars, and a world never starts over by itself. (streets.stet, trips.stet, ../world.stet)
- **Every ring is a real circle of blocked cars.** Each of its lanes has ten cars, and the front one needs the next lane of the ring. Nothing that cars or lights do can ever clear it. (gridlock.stet, city.stet, streets.stet)
- **Every ring is found,** within six ticks of closing, and stays found for the rest of the run. At first, its cars may still be rolling up to their last spots. (gridlock.stet, city.stet)
- **Those rules hold in each tick of the city.** A tick rolls the cars once, parks those that have arrived, steps each junction once with its own lanes, and after that only adds cars. The compiler checks that nothing on the page has a car cross in any other way. (city.stet, ../app.stet)

These are **proved** of runs and their figures.

- **Runs with the same traffic have the same drivers.** The trips that are wanted at a tick depend only on the tick and its traffic level. That the level is the one you set, and that each car takes the route its driver wanted, are only tested. (rules/city.stet)
- **A junction begins a run the same way, whatever is painted elsewhere.** That's at 0:00. That a timed light is then just as far through its cycle at 0:40, and that the lights differ from each other, are only tested. (rules/city.stet)
- **Every trip is accounted for.** After each tick, the trips wanted equal the two counts of drivers who stayed home, plus the cars in the lanes, plus the cars that have parked. Which of the two counts a driver goes in is only tested. (rules/figures.stet, rules/city.stet)
- **A car fails to leave its driveway just when its lane is full, or has a car on its way in** with more than a tick to go. (rules/streets.stet)
- **The time per trip** is all the time that cars have been out, divided by the cars that have set out, to the nearest tenth of a second. (the same files)
- **A run records its city's real counts and time per trip,** every ten seconds up to 60:00, and its clock keeps the city's time. It also records its first layout and traffic, and when each district locked, but that those are right is only tested. Nothing later changes any of these. (world.stet, run.stet)
- **A run is kept, unchanged, if it reached 0:50, and not otherwise.** It pushes out the oldest only when there are five. "Forget" drops one run and no other. A number never comes to stand for a different run. That's proved of the list of kept runs. That the page's buttons use the list rightly, and that it outlasts a reload, are only tested. (logbook.stet)
- **Nothing on the page orders "Run again" without a yes, or a check that finds the layout safe.** That the check is right, and so asks just when it should, is only tested. (app.stet)
- **The comparison finds the right times to open at and to end at.** Those are the latest ten-second steps that the shortest run and the longest have reached, up to 60:00. (comparison.stet)

These are **proved** of Undo.

- **Undo brings back exactly the layout from before the stroke,** however many ticks have passed. "Start over" and "Run again" leave nothing to undo. Where a stroke begins and ends, and that all of the latest twenty are still there to undo, are only tested. (strokes.stet, world.stet)
- **A light comes back just as far through the same phase,** and if no tick has passed, a junction comes back the same in every way. No other junction changes, and neither paint nor Undo changes anything else in the city. That the run then has the figures of one with no slip is only tested. (strokes.stet, rules/city.stet)
- **Undo never moves, adds or removes a car.** It leaves the clock, the traffic setting and the run's record alone, and ends no run. That the page then leaves the kept runs alone is only tested. (world.stet)
- **A junction that comes back waits for what's in its way.** If the city has played on, a light lets no car in until any cars going round there have left, and three ticks have passed since another phase's green. A roundabout that was gone for over ten ticks lets none in until the junction is empty. It's only tested that they wait no longer than that, and that a roundabout that comes back sooner gives way to the cars on it. (rules/city.stet, rules/junction.stet)

The proofs stop where the drawing begins. They show that a junction's lights are packed for the GPU without loss, and that a scene only asks for the outlines of real rings. They don't say what's drawn, or that any car's wait ever ends.

These are **only tested.**

- No ring is listed twice, and every queue that's stuck behind one is found. The search is compared with a slow one.
- An outline follows its ring's blocks and no others. That's tried on three shapes of ring. A test with a GPU also reads every sidewalk of the map before any ring, once some have locked, and after "Start over".
- Drivers set out, on routes with one turn at most, and in light traffic every car arrives.
- A sensing light's phases take turns when they all score 0. At a roundabout, a block's lanes take turns.
- The circle that drivers give way to has its cars at the same places as their lanes do. One that's freshly painted, or waiting after Undo, counts as full until it opens.
- The middles of cars in a junction stay a car's width apart, even when it's repainted or brought back by Undo. That leaves out cars that are fading in or out at a driveway, which can overlap others on the screen.
- The picture and the page show the simulation. Each car is sent to the GPU once. Tests with a GPU look for cars, lights, roofs, islands, the brush and a ride's route, and read the page's figures and its chart.
- The District brush paints a label's own district. That's tried at the labels' corners and edges, by mouse, finger and Enter, near and far, locked or not. Its outline is read at one locked label.
- The keys paint and watch the same junctions as a mouse. Paint outlasts a reload, and both paint and cars outlast a lost GPU.
- Undo works by button, keys and a finger's tap between strokes, and is disabled just when there's nothing to take back. Its shortcut ends a mouse's drag. A slip that's undone in the same pause leaves the figures alone, with other paint or without. Among the same cars, a freshly painted junction begins the same, whatever was painted or undone elsewhere. The button is in view on a laptop and a phone.
- "Run again" brings back a run's layout and traffic, and repeats its figures at any pace. It asks exactly when the present layout would be gone, even if the paint is newer than the last frame.
- A district's time is that of its first ring, and all that tie for first are named. Nobody is put off by the news before the first ring. A run's first change is noted, and only a real one.
- The right figures are highlighted. The comparison's table, explanation, pictures and chart are read back, and it works by keyboard. No text in it covers other text on a laptop or a phone, and nor do the labels of twelve locked districts.

These are **checked at run time,** and would panic: that a planned route stays inside the city, and the few dozen indexes and sums that the compiler hasn't proved safe. The rules above are about ticks that finish.

It has only been run on Chromium's software GPU, so its frame rate on a real one hasn't been measured.

    stet prove --thorough
    stet test --thorough --scripts    # takes some minutes, since the GPU is drawn in software

## The code

It's all in site/src. rules/ has the traffic, which is kept in whole numbers, and city.stet is the place to start. right_of_way.stet and the `spec fn`s say the rules again in their own terms, so that they can judge the code. Don't merge them with it. scene/ has the shaders, and page/ has the controls. world.stet turns the page's seconds and orders into the city's ticks. strokes.stet keeps what Undo needs, run.stet records a run, logbook.stet keeps the latest five, and comparison.stet sets them side by side. A Painting and a Logbook are saved, so run `stet accept` if they or their parts change. A kept run stays comparable only while the simulation and its seeds stay the same.

The page uses Stet's look, icons, dialog, data table, tooltips, toasts, shortcuts, gestures and zoom buttons. It leaves out extra/zoomable's frame, which enlarges a finished picture and takes every drag, because this map is drawn afresh at each scale and a drag has to paint. Stet has no part for charts here, so both are drawn by hand.
