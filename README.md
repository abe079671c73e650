# The Lesser Climbing Crane

This is a platform game for the browser, painted in ink and watercolor like the plates of a naturalist's book. A young tower crane shuffles toward its heavier end, and climbs a floor only when it's perfectly level. You move nothing but its hook. Everything that it climbs with belongs to someone who's moving in, and has to be given away on the way to the roof. There are six buildings, one to a plate.

## Starting and playing

You need Stet, whose pages are experimental, and Node 22.15 or later. The game has been tried only in Chromium. Run this in the project's top folder, and open http://127.0.0.1:8080.

    stet run --watch

On a first visit, these keys take the bathtub home.

| Press | The page says | What has happened |
|-|-|-|
| Enter | "Slide the hook over the bathtub. Near the tip, it walks the crane to the right." | The frontispiece has gone, and the crane is in the street. |
| → | "Lower the hook now, to lift the bathtub." | The hook has slid out by one notch. |
| Space | "It takes up the bathtub for Mr. Oddie, and is fond of it at once." | The crane waits with its load, and the plumb line reads "2 notches too far out". |
| ← twice | "It goes still, sighs, and draws itself up." | The crane was level beneath stone, so it has climbed a floor. |
| → | "Lower the hook now, to give it to Mr. Oddie." | The crane has shuffled right for a few seconds. It doesn't stop, so be ready with the next key. |
| Space | "Mr. Oddie has got in with his hat on. He says the water can follow." | His window is lit, and the tally reads "1 of 3 home". |

The rest goes the same way. Lift something, bring the plumb line to its mark beneath a stone ledge, and lower the load to its owner from the floor above their window.

| To | Keys | Mouse or finger |
|-|-|-|
| Slide the hook | ← → or A D | Drag across the picture, or use the slider |
| Lower the hook | Space, ↓ or S | Tap the picture, or press Lower |
| Pause, and see the whole building | P | Press Stand back |
| Go back to the last lift or delivery | Z | Press Turn back |

**Show the way** pencils in a route. The browser remembers which **Plates** you've finished, and how far you've got with each of the others.

The crane's moves, what the hook catches, turning back and the plumb line's words are proved, for any building. That these six buildings can be finished is only tested, and so are the advice, the painting, the timing and nearly all of the page. [What's proved](#whats-proved) and [What's only tested](#whats-only-tested) have the details, after the rules.

## The rules

### What must always hold

- The crane rises exactly when it's level and has a floor to grip.
- Turning back or reopening gives one whole moment that this climb really had: crane, load, lit windows and favors together.
- Every building can be finished, with everything delivered, from every sketch.
- Only finishing a plate changes its record.
- A player who has already asked for a slide loses no time to a wait with a new load.
- Waiting changes nothing of the load, what's home, the favors or the sketches.
- A slide always ends a wait.
- A scroll, or the stray half of a double click, never moves or undoes anything.
- The advice names only a way that can be taken from where the crane stands.

### Walking, climbing and slipping

- The bare hook has a weight too. It walks the crane to the right near the tip and to the left anywhere else, but never balances.
- A floor to grip is a stone ledge over the mast. An awning can't be gripped, and bears only loads under 20 kg.
- Scaffolding catches a load that's pushed rightward into it on the red half of the arm. If the crane keeps tugging, it slips. Nothing snags leftward, so backing away always frees the crane.
- A load over 20 kg can pass scaffolding on the yellow half. A lighter one can't walk the crane rightward from there, and has to go round by another floor.
- The crane slips if it walks off an edge, or onto an awning that won't bear it. A slip sets it on the nearest footing of the floor below, and between two that are equally near it goes left.

### Sighs and teeters

- A rise begins with a sigh, and a slip with a teeter. Each lasts 0.9 seconds, in which you can still change your mind.
- A lowering that catches nothing only pauses a sigh or a teeter. Once the hook is up, that goes on from where it was, if the crane is still due the same rise or slip. After a lift, a delivery or a favor, it begins afresh.
- A teeter doesn't run out while a held key, the slider or a drag has the hook on its way in the direction that would save the crane. That includes the pause before a held key repeats, and the tenth of a second after a drag or the slider last asked for a notch.
- If the hook stops short, is blocked or turns back, the crane slips as soon as it has teetered for 0.9 seconds in all. A crane that already stands on an awning that won't bear it gets no extra time.

### Sliding the hook

- A key *asks for a slide* when it's pressed and each time that it repeats, even at the arm's end, or if another key takes it back. A held key repeats while the hook is coming up, but not while it's going down. The slider and a drag have to ask for another notch, and a drag asks for one at a time.
- While several keys are down, the latest wins. When it's let go, the one before it goes on from the next repeat, so its taking over adds no notch during a rise. Standing back, a dialog or leaving the tab lets go of them all.
- During a rise, the hook stays at the point of balance. A slide that you ask for meanwhile shows on the slider, and begins as soon as the crane stands. A held key counts as one notch, and repeats only from then on. During a slip, the hook slides as usual.

### Lowering the hook

- The crane stands still while its hook is down.
- Once Lower is pressed, a sliding hook stops over the first thing that it can catch, and stays there if the crane has yet to land or the hook to come up.
- If Lower is pressed during a rise, it takes effect once the crane stands. Then the hook goes down at the first thing that it can catch, even one right beneath it, and that ends its slide. Otherwise it goes down where it stops, which it hasn't while a held key is still sliding it.
- A load is let go only at its owner's window. The roof's errand stays under a dust sheet until the others are home, and after that one the crane sleeps. An earlier load may ride to the roof, though that finishes nothing.
- If a bare hook can reach nothing, lowering it asks the neighbors to float the next thing over. That's a *favor*, and the list of plates keeps your fewest.

### Lingering and waiting

- After any delivery but a plate's last, the crane *lingers*, with its hook down. After a lift or a favor, the thing comes up on the hook, and the crane *waits*. Either way it halts where it is, and the caption stays.
- It doesn't halt if a slide was asked for since the hook started down, or if a sliding key is still down when the delivery is made or the load is up.
- Asking for a slide, or pressing Lower, ends a wait at once, and brings a lingering hook up. Lower then sends the hook down again only for a lift, a favor or a delivery. Standing back and the list of plates don't end a wait.
- If the thing comes up level beneath stone, there's no wait: the crane sighs and rises, hands off. It waits whatever other step is due, so even one on an awning that won't bear it stays until it's asked to go on.
- If Lower is pressed while a load is coming up, and there's a delivery to make, that goes ahead with no wait. Otherwise the press does nothing, and the crane waits.
- Turning back and reopening begin no wait.

### Turning back

- A *sketch* is made when a climb begins, and at each lift, delivery and favor. It holds the crane's floor and pace, the hook's notch, the load, what's home, the count of favors and the caption.
- Turning back restores the latest sketch. If the climb already matches that, caption aside, it tears that one out and restores the one before. The first is never torn out.
- Part of a pace makes no difference to a match, and nor does a hook that's down or a slide that hasn't begun. So while the crane lingers or waits, one press undoes the delivery, the lift or the favor.
- It drops whatever was under way or asked for, including held keys and a drag of the picture or the slider. Afterward the hook is up, and you're standing back.
- It does nothing once the last thing is home, or behind a dialog. At the frontispiece it works, and turns that too. Holding Z counts as one press.

### Saved climbs

- Each plate keeps its own sketches, and reopens at its latest, standing back with the hook up. Choosing the plate that's already open leaves its climb as it is.
- The list of plates says how many things are home on each plate that has more than its first sketch.
- Starting over, or finishing, clears that plate's sketches and no other's. Start over doesn't ask first.
- A saved climb that's damaged, or doesn't fit its plate, is dropped whole. That costs no record, and no other plate's climb.
- If the browser won't save, the climbs last until the page is left.
- Two tabs on one plate each play their own climb. The one that's kept is the last to have gained or lost a sketch.

### The advice

- With a load, it says to climb beneath stone, to walk off an edge or to bring the hook above the owner only if that can be done without first leaving the floor.
- Otherwise it says "There's no straight way from here.", and then how the penciled route leaves this floor: by climbing, off an edge, through an awning or by tugging at scaffolding. The route is the shortest from where the crane is now, so this may change as the crane or its hook moves.
- A warning of an edge, an awning or a snag takes the place of either. But while the advice is to tug, a snag doesn't change it. The warning at a snag says whether the load can pass on the yellow half.
- While the crane lingers, the advice says what will happen once the hook is up. While it waits, the advice and the plumb line are those for the new load.
- If it lingers or waits at an edge that it would teeter over, the advice is "It will teeter when it goes on. Tip it the other way!" While the hook is coming up, it's "It teeters at the edge…".

### Clicks and touches

- A press is the second half of a double click or tap if it begins within half a second and 40 pixels of a click on a button. It's ignored if that button is no longer under the spot that was clicked, because it has gone, moved or been covered. On a button that stays put, such as Turn back, every click counts. A click outside the list of plates counts as one on a button.
- Space presses Turn back only if you've tabbed to it. The mouse never leaves the focus there, or on a button in the toolbar.
- A swipe that scrolls the page asks nothing of the game. So a finger or a pen on the picture slides the hook only once it has gone over 16 pixels, and more sideways than up or down, or else when it lifts without having scrolled.

### The picture

- A load on the red half bends the arm's tip, whether or not the crane is level.
- The bobs swing to a new reading, and so trail the words by a fraction of a second.
- When a window lights, its owner steps aside and stays there with their thing.
- An owner's name is never smaller than 12 pixels, and is drawn in front of the crane. When you stand back and there's no room above the window, it moves along its story, with a line to the window. It hides no ledge, owner or waiting thing, and avoids the crane and scaffolding where it can.
- If the browser restarts its graphics, the game stands back, and can't be set going until the browser can draw. Then every picture is painted again, with the climb as it was. Held keys and a drag of the picture are let go.

## Known limits

- Lower, like any button, ignores a second thumb while the first is on the slider or the picture. With a thumb on the slider, a tap on the picture does lower the hook.
- Space lowers the hook even if you've tabbed to a button in the toolbar. Enter presses that button.
- A, D, S and P go by their places on a US keyboard, so P on a Dvorak one doesn't pause, and A on a French one doesn't slide. Z goes by its letter and by its place, so Y on a German keyboard and W on a French one turn back too.
- The warning at a snag looks only at the load's weight. It may say to find a way round by another floor when the owner is behind the crane on this one. Sliding the hook in puts the advice right.
- A slide that's asked for just before Lower doesn't prevent the wait with a new load. The hook stops at the thing, and the rest of that slide is dropped.
- Z at the frontispiece tears out a sketch before you've seen the climb. Nothing brings back a torn sketch, or a climb that's been started over.
- A tab that was left open can write over another's climb on the same plate, with no warning.
- One damaged record costs all of them, the next time that the records or settings are saved. The old text is kept in the browser, under another key.

## What's proved

These hold for any building. They're about the rules, and not the page, unless they say so. They cover turning back only where they name it, and those about time are mostly proved of one tick, which is at most a fiftieth of a second. They say nothing of a call that panics or never ends, though a step and a slide are proved not to panic.

**Moving.** The crane puts off its next step while its hook is down, or while it waits. Until the plate is finished, a step raises the crane exactly when it's level and has a floor to grip, and then by one floor. Along a floor it moves only toward its heavier end, and does so whenever the way is clear. Above the street, it slips exactly when it would shuffle into a snag or onto what won't bear it, or stands on such a ledge and can't rise. A slip sets it one floor down, on the nearest footing, with its load. Ledges bear and scaffolding snags as the rules say, and nothing else stops a slide but the arm's ends. Every thing balances at some notch, heavier ones closer in, and a bare hook never does.

**Things and favors.** A thing gets home exactly when it's lowered over its own window. It stays home, and no load leaves the hook in any other way. A bare hook lifts the thing that it's lowered over, and the last can't be had until the others are home. Otherwise it gets a thing only as a favor, exactly when no run of slides and steps, however quick, leads to one. Each favor is counted once. A finished plate has everything home, and the crane on the roof.

**Searching.** The search finds a route exactly when there is one, and its routes are made of real moves. The search behind the advice finds exactly the paces and notches that can be reached without leaving the floor.

**Time.** A control only asks for something, and nothing moves until time passes. The crane takes no step but the one that the rules give it, and is level for the whole of every rise. It rises or slips only after a whole sigh or teeter with its hook up, and lowering for nothing gives back none of that if the same step is still due. A level crane beneath stone that's left alone with its hook up goes up once it has sighed, and every frame of up to ten seconds counts toward that, but for one tick and some rounding. A crane whose ledge bears it never slips while its hook is on its way, unblocked, toward the point of balance, and nothing else makes a standing crane's sigh or teeter run over.

**The hook.** No key is chosen to repeat but the latest that's still down, and letting go asks for no notch. If Lower is pressed over something that the hook can catch, it stays over that until it has caught it. It makes just the catch that the rules give it. Each catch, rise, shuffle and slip is announced to the page as what it is, and none is made up.

**Lingering and waiting.** The crane lingers or waits exactly when the rules say, and meanwhile nothing moves or is announced. A slide or Lower ends that, and Lower asks to go down only if there's something to catch. Letting go of keys ends neither. A waiting crane has begun no sigh or teeter, and one turn back undoes its lift or favor.

**Sketches.** A climb begins with one, each lift, delivery and favor adds one of that very moment, and no other tick or control of the hook changes them. Turning back puts the crane, the hook, the load, what's home and the favors all as one of them has them, and leaves no sigh, teeter, wait, slide, Lower or held key. It tears out the latest exactly when the climb already matches it and it isn't the first, and it leaves a finished plate as it is. A climb that reopens is unfinished, and matches its latest sketch. That it has just the saved sketches is checked at every reopening.

**Records.** Recording a finish keeps that plate's fewest favors, and changes no other plate's. The page does that only for a finished climb, and it saves a plate's sketches under that plate's key alone.

**The plumb line.** Its reading is zero exactly when the crane is level, and is otherwise the hook's distance from balance. Its words give a load's exact count of notches and its side, or a bare hook's heavier end. A level crane is "Level, and rising" during a rise, "Level" beneath stone, and "Level, but nothing to grip" elsewhere.

## What's only tested

- **Every building can be finished.** Every thing can be carried home from every floor, pace and notch. Each plate is finished without a favor, by a player who acts only every 0.4 seconds, after random blunders, and from each sketch of generated climbs.
- **Every unfinished climb reopens, and a damaged one doesn't.** Reopening makes each catch again by the rules, so damage goes unnoticed only if it passes that, as a crane that's moved by one pace may.
- **The search ends, and its route is a shortest one.** It's compared with a plain search on generated buildings.
- **Everything takes as long as it should, and comes to an end.** That includes the 0.9 seconds of a sigh or a teeter, and saving a teeter at its last moment. A player who asks for a slide during a lift loses not a frame, which is tried with the bathtub.
- **The hook goes where it's asked, and nowhere else.** The proofs go by the game's own note of which keys are down, and of whether a Lower is still to be carried out. Keeping that note right is only tested, and so is counting a key's repeat as asking.
- **A slip between two equally near footings goes left.**
- **The advice can be followed.** A plain search has to be able to do what it says, from every bay of every ledge with each of that plate's loads, and after generated moves.
- **The painting follows the plan.** Pixels are read back for every ledge, awning, gap, scaffold, post, owner's window and waiting thing, and for Plate I's crane, lights and penciled route. The bobs' angles, the owners' names and keeping the crane in view are tested too. The rest, such as whether a cello looks like one, was only looked at.
- **The page does as the rules say.** That covers the example above, what it shows and saves, and how it hands keys, touches and time to the game. So it's only tested that one press turns back once, that standing back doesn't end a wait, and that the right plate and favors are recorded and nothing else touches a record. The tests include double clicks, swipes by an emulated finger, two tabs, damaged saves and a browser that won't save.
- **Every canvas comes back after a restart of the graphics.** test/restart_graphics.py crashes Chromium's GPU process to see that. A key pressed before the browser can draw again was only tried by hand.

The page tests run the sound, but nobody has listened to it. When a plate is built, it's checked that its plan has only known marks, that its floors are equally wide and each have some stone, and that its last errand goes to the roof.

## The code

    stet prove      # proves the claims
    stet test       # the page tests need Chromium, and --scripts needs Python 3 too
    stet release    # writes the site to site/dist

- site/src/rules has the game, with no vars or views. book.stet there has the buildings and their people, sketches.stet has turning back and reopening, and proofs/ has the lemmas about the search and about time.
- rules/play.stet sets the game in time. Its parts in rules/play have the player's controls, the hook, the crane's clock and what the claims mean. In that code a sigh or a teeter is a *hesitation*, and a crane that lingers or waits is *halted*.
- site/src/art paints the game. There are no image files in the picture: each wash is painted once, off the screen, when a plate opens or the browser's graphics restart.
- The rest of site/src is the page, whose state is in session.stet. It saves the records by journal.stet, and the sketches by shelf.stet. focus.stet says who gets Space and the focus.
- The tests are filed by subject. Those of the rules share rules/playing.tests and rules/samples.tests, and those of the page share player.tests, picture.tests and climbs.tests.
- proofs/found is written by `stet prove`, and saves it the longest searches.

The page uses Stet's look and its dialog. It leaves out widgets/shortcuts, which doesn't hear a key being let go, and widgets/toasts, since captions belong in a fixed place under the plate. Its two lists are short illustrated ones with nothing to sort, so they don't use extra/data_table.
