# The Lesser Climbing Crane

A platform game in ink and watercolor, in six plates. A young tower crane shuffles toward its heavier end, and climbs a floor only when it's perfectly level. You move nothing but its hook. Everything that it climbs with belongs to someone who's moving in, and has to be given away on the way to the roof.

    stet run --watch    # serves it at http://127.0.0.1:8080
    stet test           # the page tests need Chromium, and --scripts needs Python 3 too
    stet release        # writes the site to site/dist

It's written in Stet, whose pages are experimental. It needs Node 22.15 or later, and has been tried only in Chromium.

## Playing

| To | Keys | Mouse or finger |
|-|-|-|
| Slide the hook | ← → or A D | Drag across the picture, or use the slider |
| Lower the hook | Space, ↓ or S | Tap the picture, or press Lower |
| Pause, and see the whole building | P | Stand back |
| Go back to a sketch | Z | Turn back |

Lift something, and bring the plumb line to its mark beneath a stone ledge. Then lower the load to its owner from the floor above their window. **Show the way** pencils in a route. The browser remembers which **Plates** you've finished, and how far you've got with each of the others.

## The rules

These must always hold:

- The crane rises exactly when it's level and has a floor to grip.
- Turning back or reopening gives one whole moment that this climb really had: crane, load, lit windows and favors together.
- Every building can be finished, with everything delivered, from every sketch.
- Only finishing a plate changes its record.
- A player who has already asked for a slide loses no time to a wait with a new load.
- Waiting changes nothing of the load, what's home, the favors or the sketches.
- A slide always ends a wait.
- A scroll, or the stray half of a double click, never moves or undoes anything.
- The advice names only a way that can be taken from where the crane stands.

**Sketches.** One is made when a climb begins, and at each lift, delivery and favor. It holds the crane's floor and pace, the hook's notch, the load, what's home, the count of favors and the caption.

**Lingering**

- After any delivery but a plate's last, the hook stays down, so the crane stands still and the caption stays. The advice says what will happen once the hook is up.
- Asking for a slide brings the hook up. So does Lower, which sends it down again only for a lift or a favor.
- The crane doesn't linger if a sliding key is still down, or a slide was asked for on the way down.
- A key asks for a slide even at the arm's end, or if another takes it back. The slider and a drag have to ask for another notch.

**Waiting with a new load**

- After a lift or a favor, the thing comes up on the hook, and the crane waits where it is. The caption stays, and the plumb line and the advice are those for the new load.
- If the thing comes up level beneath stone, there's no wait: the crane sighs and rises, hands off. It waits whatever other step is due, so even one on an awning that won't bear it stays until it's asked to go on.
- Asking for a slide ends the wait at once, by the same rules as for lingering. So does Lower, which sends the hook down only if there's a delivery to make. Standing back and the list of plates don't end it.
- There's no wait if a sliding key is still down when the load is up, or a slide was asked for since the hook started down. A held key asks again each time that it repeats, which it does on the way up but not on the way down.
- Lower, pressed while the load is coming up, goes ahead with no wait if there's a delivery to make. Otherwise it does nothing, and the crane still waits.
- While the crane lingers or waits at an edge that it would teeter over, the advice is "It will teeter when it goes on. Tip it the other way!" While the hook is coming up, it's still "It teeters at the edge…".
- Turning back and reopening begin no wait.

**Turning back**

- It restores the latest sketch. If the climb already matches that, caption aside, it tears that one out and restores the one before. The first is never torn out.
- Part of a pace makes no difference to a match, and nor does a hook that's down or a slide that hasn't begun. So while the crane lingers or waits, one press undoes the delivery, the lift or the favor.
- It drops whatever was under way or asked for, including held keys and a drag of the picture or the slider. Afterward the hook is up, and you're standing back.
- It does nothing once the last thing is home, or behind a dialog. At the frontispiece it works, and turns that too. Holding Z counts as one press.

**Keeping**

- Each plate keeps its own sketches, and reopens at its latest, standing back with the hook up. Choosing the plate that's already open leaves its climb as it is.
- The list of plates says how many things are home on each plate that has more than its first sketch.
- Start over, or finishing, clears that plate's sketches and no other's. Start over doesn't ask first.
- A saved climb that's damaged, or doesn't fit its plate, is dropped whole. That costs no record, and no other plate's climb.
- If the browser won't save, the climbs last until the page is left.
- Two tabs on one plate each play their own climb. The one that's kept is the last to have gained or lost a sketch.

**Advice with a load**

- It says to climb beneath stone, to walk off an edge or to bring the hook above the owner only if that can be done without first leaving the floor.
- Otherwise it says "There's no straight way from here.", and then how the penciled route leaves this floor: by climbing, off an edge, through an awning or by tugging at scaffolding. The route is the shortest from where the crane is now, so this may change as the crane or its hook moves.
- A warning of an edge, an awning or a snag takes the place of either. But while the advice is to tug, a snag doesn't change it.

**Clicks and touches**

- A press is the second half of a double click or tap if it begins within half a second and 40 pixels of a click on a button. It's ignored if that button is no longer under the spot that was clicked, because it has gone, moved or been covered. A click outside the list of plates counts as one on a button.
- On a button that stays put, such as Turn back, every click counts.
- Space presses Turn back, or a button in the toolbar, only if you've tabbed to it. The mouse never leaves the focus there.
- A swipe that scrolls the page asks nothing of the game. So a finger or a pen on the picture slides the hook only once it has gone over 16 pixels, and more sideways than up or down, or else when it lifts without having scrolled.

**If the browser restarts its graphics,** the game stands back, and can't be set going until the browser can draw. Then every picture is painted again, with the climb as it was. Held keys and a drag of the picture are let go.

## What the brief left open

- The bare hook has a weight too. It walks the crane to the right near the tip and to the left anywhere else, but never balances.
- The crane stands still while its hook is down. A rise or a slip begins with a sigh or a teeter of 0.9 seconds, in which you can still change your mind.
- A lowering that catches nothing only pauses a sigh or a teeter. Once the hook is up, that goes on from where it was, if the crane is still due the same rise or slip. After a lift, a delivery or a favor, any sigh or teeter begins afresh.
- A teeter doesn't run out while the hook is on its way in the direction that would save the crane, by a held key, the slider or a drag. That includes the pause before a held key repeats. A drag asks for one notch at a time, so it also includes the tenth of a second after a drag or the slider last asked for one.
- If the hook stops short, is blocked or turns back, the crane slips as soon as it has teetered for 0.9 seconds in all. A crane that already stands on an awning that won't bear it gets no extra time.
- While several keys are down, the latest wins. When it's let go, the one before it goes on sliding the hook from the next repeat, so its taking over adds no notch during a rise. Standing back, a dialog or leaving the tab lets go of them all.
- Once the crane starts upward, its hook stays at the point of balance until it stands on the new floor. A slide that you ask for meanwhile shows on the slider, and begins as soon as the crane stands. A held key counts as one notch, and repeats only from then on. During a slip, the hook slides as usual.
- Once Lower is pressed, a sliding hook stops over the first thing that it can catch, even if it has to wait there for the crane to land or for the hook to come up.
- Lower, pressed during a rise, waits for the crane to stand. Then the hook goes down at the first thing that it can catch, even one right beneath it, and that ends its slide. Otherwise it goes down where it stops, which it hasn't while a held key is still sliding it.
- A floor to grip is a stone ledge over the mast. An awning can't be gripped, and bears only loads under 20 kg.
- Scaffolding catches a load that's pushed rightward into it on the red half of the arm. If the crane keeps tugging, it slips. Nothing snags leftward, so backing away always frees the crane.
- A load over 20 kg can pass scaffolding on the yellow half. A lighter one can't walk the crane rightward from there, and has to go round by another floor. The warning at a snag says which.
- A slip between two equally near footings goes left.
- A load is let go only at its owner's window. The roof's errand stays under a dust sheet until the others are home. After that one, the crane sleeps. An earlier load may ride to the roof, though that finishes nothing.
- If a bare hook can reach nothing, lowering it asks the neighbors to float the next thing over. That's a *favor*, and the list of plates keeps your fewest.
- A load on the red half bends the arm's tip, whether or not the crane is level.
- When a window lights, its owner steps aside and stays there with their thing.
- An owner's name is never smaller than 12 pixels, and is drawn in front of the crane. When you stand back and there's no room above the window, it moves along its story, with a line to the window. It hides no ledge, owner or waiting thing, and avoids the crane and scaffolding where it can.
- The bobs swing to a new reading, and so trail the words by a fraction of a second.

## Known limits

- Lower, like any button, ignores a second thumb while the first is on the slider or the picture. With a thumb on the slider, a tap on the picture does lower the hook.
- A, D, S and P go by their places on a US keyboard, so P on a Dvorak one doesn't pause, and A on a French one doesn't slide. Z goes by its letter and by its place, so Y on a German keyboard and W on a French one turn back too.
- The warning at a snag looks only at the load's weight. It may say to find a way round by another floor when the owner is behind the crane on this one. Sliding the hook in puts the advice right.
- A slide that's asked for just before Lower doesn't prevent the wait with a new load. The hook stops at the thing, and the rest of that slide is dropped.
- Z at the frontispiece tears out a sketch before you've seen the climb. Nothing brings back a torn sketch, or a climb that's been started over.
- A tab that was left open can write over another's climb on the same plate, with no warning.
- One damaged record costs all of them, the next time that the records or settings are saved. The old text is kept in the browser, under another key.

## What's proved

The rules below hold for any building. They share these limits:

- Only the last rule under **Sketches** is about the page. Otherwise, what it draws and saves, and how it hands keys, touches and time to the game, are only tested.
- They go by the game's own note of which keys are down, and of whether a Lower is still waiting to go down. Keeping that note right is only tested.
- How long anything takes is only tested, including the 0.9 seconds of a sigh or a teeter.
- Time passes in ticks of at most a fiftieth of a second, and most rules about time are proved of one tick. A frame is a run of ticks.
- A rule covers turning back only if it says so. Turning back is the one way to undo what the others promise.
- They say nothing of a call that panics or never ends, though a step and a slide are proved not to panic.

**One move**

These say what the crane's next step is. It puts that step off while its hook is down. It puts off any step but a rise while it waits with a new load.

- Until the plate is finished, a step raises the crane exactly when it's level and has a floor to grip, and then by one floor.
- Along a floor it moves only toward its heavier end, and it does so whenever the way is clear.
- Stone bears any load, an awning only one under 20 kg, and a gap none. Scaffolding snags exactly a load that's pushed rightward into it on the outer half of the arm. Nothing else stops a slide but the arm's ends.
- Above the street, it slips exactly when it would shuffle into a snag or onto what won't bear it, or when it stands on such a ledge and can't rise. It never slips in the street.
- A slip sets it exactly one floor down, on the nearest footing, and it keeps its load. That a tie goes left isn't proved.
- Every thing balances at some notch, heavier ones closer in, and a bare hook never does.

**Things and favors**

- A thing gets home exactly when it's lowered over its own window. It stays home, and no load leaves the hook in any other way.
- A bare hook that's lowered over a waiting thing lifts it. Apart from a favor, a thing is lifted only from its own place. The last can't be had in either way until the others are home.
- A crane is *stranded* exactly when its hook is bare, something isn't home, and no run of slides and steps brings the hook over a thing that it may lift. The search finds a route exactly when there is one, and its routes are made of real moves. A route takes no account of how quick the player is.
- The search behind the advice finds exactly the paces and notches that can be reached without leaving the floor. Choosing the words from those is only tested.
- Only a stranded crane gets a favor, and it's never refused. Each favor is counted once, and nothing else is.
- Recording a finish keeps that plate's fewest favors, and changes no other plate's.
- A finished plate has everything home, and the crane on the roof.

**In real time**

- A control only asks for something, and nothing moves until time passes. The slide or the catch that follows may then end a sigh or a teeter.
- Letting go of a key asks for no notch. No key is chosen to repeat but the latest that's still down. That the hook then follows that key is only tested.
- If a standing crane is level, has a floor to grip and is left alone with its hook up, it goes up once it has sighed. Every frame of up to ten seconds counts toward the sigh, which loses only a tick at its start and a little to rounding.
- The crane takes no step but the one that the rules above give it. It rises or slips only after a whole sigh or teeter, not counting time with its hook down.
- Lowering for nothing gives back none of a sigh or a teeter, if the crane is still due that step.
- A crane whose ledge bears it never slips while its hook is on its way toward the point of balance. That's while nothing blocks the hook, and it has further to go, or a key or a drag is about to ask for more.
- Nothing else makes a standing crane's sigh or teeter run over its time.
- The crane is level for the whole of every rise, whatever you ask of its hook.
- If Lower is pressed while the hook is over something that it can catch, it stays over that until it has caught it, whatever you ask meanwhile.
- A lowered hook makes just the lift, delivery or favor that the rules give it, and that's the one announced to the page. Nothing changes hands in any other way.
- Each rise, shuffle and slip is announced to the page as what it is, and none is announced that didn't happen. A whole frame's announcements add up to its change of floor, its favors and its deliveries.

**Sketches**

- A climb begins with one. Each lift, delivery and favor adds one, of the game on that very tick, and no other tick or control of the hook changes them.
- Turning back puts the crane, the hook, the load, what's home and the favors all as one of the climb's own sketches has them. It leaves a finished plate as it is.
- It tears out the latest sketch exactly when the climb already matches it and it isn't the first. That one press turns back just once is only tested, except during a wait with a new load.
- Afterward the hook is up, with no sigh, teeter, slide, Lower or held key left over. Ending a drag on the page, and the caption, are only tested.
- A climb that reopens is unfinished, and matches its latest sketch. That it has just the saved sketches is checked at every reopening, and a climb that fails is dropped. That a sound climb passes is only tested.
- The crane lingers after a delivery exactly when it isn't the last, no key is down, and no slide has been asked for since the hook started down.
- While it lingers, nothing moves or is announced. A slide or Lower starts the hook up on the next tick, and Lower asks to go down again only if there's something to catch.
- The page records a finish only for a finished climb, and saving a plate's sketches writes to that plate's key alone. That the right plate and count of favors are recorded, and that nothing else touches a record, are only tested.

**Waiting with a new load**

- When a lifted thing or a favor is up, the crane waits exactly if it isn't level beneath stone, no key is down, no slide has been asked for since the hook started down, and no Lower is waiting to go down. Otherwise it's free on that very tick. It waits at no other time. That a key's repeat counts as asking is only tested.
- While it waits, time changes nothing at all and nothing is announced. No control of the hook changes the load, what's home, the favors or the sketches, and no sigh or teeter has begun.
- A sliding key, a request for another notch, or Lower frees it at once. Lower then asks to go down only if there's a delivery to make.
- Letting go of keys doesn't end the wait. That standing back and the list of plates don't end it is only tested.
- A waiting crane matches its latest sketch, so turning back tears that one out. Turning back and reopening leave no wait.

**The plumb line**

- Its reading is zero exactly when the crane is level. Otherwise it's the hook's distance from balance, on the heavier side.
- Its words are "Level, and rising" exactly during a rise. Any other level crane is "Level" beneath stone, and "Level, but nothing to grip" elsewhere.
- Otherwise they give a load's exact count of notches from balance, and its side. For a bare hook they name the heavier end.

## What's only tested

- **Every building can be finished.** For each of the six, a test checks that every thing can be carried home from every floor, pace and notch. Others finish each one without a favor, and after random blunders, both move by move and in real time. One player acts only every 0.4 seconds. Generated climbs are turned back through each of their sketches, beside a plain model of the sketchbook, and finished from every one.
- That every unfinished climb reopens, and that a damaged one doesn't. Reopening makes each catch again by the rules, from a ledge, over a place that the hook could reach. So damage goes unnoticed only if it passes that, as a crane that's moved by one pace may.
- That the search ends, and that its route is a shortest one. It's compared with a plain search on generated buildings.
- How long a sigh and a teeter last, and the timing of held keys and drags. A key, the slider and a drag each save a teeter at its last moment, at an edge, an awning or a snag, with a load of each weight. Also that a shuffle, a teeter, a rise, a fall and a lowering each come to an end.
- That the hook goes where it's asked and nowhere else, and that a slide or a Lower which is asked for during a rise is carried out after it. After generated presses and releases, it has to follow the latest key that's still down.
- The advice under the plate. From every bay of every ledge, with each of its plate's loads, a plain search has to be able to do what it says, and it has to be the usual advice wherever that can be followed. The same goes after generated moves, when any floor that it names has to be right, and it has to say "Lower the hook" only when that works. At a snag, it's compared with what each load can do from the yellow half. Lingering and waiting have to change the warning at an edge, and no other advice.
- That the crane waits after each of the 26 lifts along the routes, and that a player who holds a key or asks for a slide during a lift gets going on the same frame as before there were waits. The second is tried with the bathtub.
- That the whole crane stays in view while it's followed, on each frame of all six plates, in three shapes of window.
- The angles of the bobs. The crane's pose is tried with every load at every notch. On the page, the bob under the plate is measured at all 14 notches with the bathtub, and the crane's own at six readings.
- That names stay large, whole and out of the way, on all six plates, in six sizes of picture, with the crane all over the building. Plate VI's are also read back on a phone's screen.
- The painting. On all six plates, pixels are compared with the plan for every ledge, awning, gap, scaffold, post and owner's window, and something has to be painted where each thing waits. No window may hide a scaffold's timber. Plate I's crane, lingering hook, lit windows, one owner with her thing, and penciled route are read back too. The rest, such as whether a cello looks like one, was only looked at.
- The page: its keys, dragging, captions, lists and saving, that no button in the toolbar but Start over ends a climb, and whole games of Plate I with and without a favor. Also waiting with a new load, turning back, reloading, two tabs, damaged saves and a browser that won't save.
- Double clicks and taps. Each button that changes what's under the pointer has to do the same for two presses as for one, by mouse at a desk and by finger on a phone. Space has to lower the hook after a press that slides off any button.
- That a swipe which scrolls asks nothing, and any other slides the hook by its travel. That's tried with 35 straight and curved swipes, by an emulated finger.
- That every canvas looks as it did after a restart of the graphics, at the frontispiece and in play. test/restart_graphics.py crashes Chromium's GPU process to see that. A key pressed before the browser can draw again was only tried by hand.
- The sound is run by the page tests, but nobody has listened to it.

## What's checked when a plate is built

Its plan has only known marks, its floors are equally wide and each have some stone, and its last errand goes to the roof.

## The code

- site/src/rules has the game, with no vars or views. book.stet there has the buildings and their people, sketches.stet has turning back and reopening, and proofs/ there has the lemmas about the search and about time.
- site/src/art paints it. There are no image files in the picture: each wash is painted once, off the screen, when a plate opens or the browser's graphics restart.
- The rest of site/src is the page, whose state is in session.stet. It saves the records by journal.stet, and the sketches by shelf.stet.
- proofs/found is written by `stet prove`, and saves it the longest searches.

The page uses Stet's look and its dialog. It leaves out widgets/shortcuts, which doesn't hear a key being let go, and widgets/toasts, since captions belong in a fixed place under the plate. Its two lists are short illustrated ones with nothing to sort, so they don't use extra/data_table.
