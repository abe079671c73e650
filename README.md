# The Lesser Climbing Crane

A platform game in ink and watercolor, in six plates. A young tower crane shuffles toward its heavier end, and climbs a floor only when it's perfectly level. You move nothing but its hook. Everything that it climbs with belongs to someone who's moving in, and has to be given away on the way to the roof.

    stet run --watch    # serves it at http://127.0.0.1:8080
    stet test           # the page tests need Chromium
    stet release        # writes the site to site/dist

It's written in Stet, whose pages are experimental. It needs Node 22.15 or later, and has been tried only in Chromium.

## Playing

| To | Keys | Mouse or finger |
|-|-|-|
| Slide the hook | ← → or A D | Drag across the picture, or use the slider |
| Lower the hook | Space, ↓ or S | Tap the picture, or press Lower |
| Pause, and see the whole building | P | Stand back |

Lift something, and bring the plumb line to its mark beneath a stone ledge. Then lower the load to its owner from the floor above their window. **Show the way** pencils in a route. The browser remembers which plates you've finished, but not a climb that's under way.

## What the brief left open

- The bare hook has a weight too. It walks the crane to the right near the tip and to the left anywhere else, but never balances.
- The crane stands still while its hook is down. A rise or a slip begins with a sigh or a teeter of about a second, in which you can still change your mind.
- Once the crane starts upward, its hook stays at the point of balance until it stands on the new floor. A slide that you ask for meanwhile shows on the slider, and begins as soon as the crane stands. A held key counts as one notch, and repeats only from then on. During a slip, the hook slides as usual.
- Lower, pressed during a rise, waits for the crane to stand. Then the hook goes down at the first thing that it can catch, even one right beneath it, and that ends its slide. Otherwise it goes down where it stops, which it hasn't while a held key is still sliding it.
- A floor to grip is a stone ledge over the mast. An awning can't be gripped, and bears only loads under 20 kg.
- Scaffolding catches a load that's pushed into it on the red half of the arm. If the crane keeps tugging, it slips.
- A load is let go only at its owner's window. The roof's errand stays under a dust sheet until the others are home. After that one, the crane sleeps.
- If a bare hook can reach nothing, lowering it asks the neighbors to float the next thing over. That's a *favor*, and the list of plates keeps your fewest.

## What's proved

These hold for any building. They're about the game's moves, and say nothing of a call that panics or never ends.

- Until the plate is finished, a step raises the crane exactly when it's level and has a floor to grip, and then by one floor.
- The crane is level for the whole of every rise, whatever you ask of its hook.
- Along a floor it moves only toward its heavier end, and it does so whenever the way is clear. Which ledges bear it and where it snags are only tested.
- A slip sets it exactly one floor down, on footing, and it keeps its load.
- The plumb line's reading is zero exactly when the crane is level. Otherwise it's the hook's distance from balance, on the heavier side.
- Whatever the crane is doing, the plumb line's words begin with "Level" exactly when it is, and otherwise tell which end is heavier. Their count of notches, and what the page draws, are only tested.
- Every thing balances at some notch, heavier ones closer in, and a bare hook never does.
- A thing gets home exactly when it's lowered over its own window. It stays home, and no load leaves the hook in any other way.
- A finished plate has everything home, and the crane on the roof.
- If the search finds nothing within a bare hook's reach, lowering the hook gets a load. The search itself is only tested.

## What's only tested

- **Every building can be finished.** For each of the six, a test checks that every thing can be carried home from every floor, pace and notch. Others finish each one without a favor, both move by move and in real time, and finish them after random blunders.
- The timing of sighs, teeters and held keys.
- That a slide or a Lower which is asked for during a rise is carried out after it.
- The page: its keys, dragging, captions, lists and saving, and a whole game of Plate I. Tests read back pixels of that plate's ledges, crane, plumb line, windows and penciled route. The rest of the painting was only looked at.
- The sound is run by the page tests, but nobody has listened to it.

## The code

- site/src/rules has the game, with no vars or views. book.stet there has the buildings and their people.
- site/src/art paints it. There are no image files in the picture: each wash is painted once, off the screen, when a plate opens.
- The rest of site/src is the page, whose state is in session.stet.

The page uses Stet's look and its dialog. It leaves out widgets/shortcuts, which doesn't hear a key being let go, and widgets/toasts, since captions belong in a fixed place under the plate. Its two lists are short illustrated ones with nothing to sort, so they don't use extra/data_table.
