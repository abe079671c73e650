# Reviews

## 2027-01-08, of 3931d9e

I played the built page in Chromium, by keys, mouse and emulated touch, in five sizes of window. I tried the wait with a new load, turning back, reloading, keys behind the list of plates, drags that leave the picture or meet scaffolding, two tabs, six damaged climbs, a damaged journal, storage that's blocked or nearly full, and 40 seconds of random input on each plate. I also searched each floor, with each load that might have to go down from it, for an edge to walk off. Nothing panicked, and no proved rule broke. I didn't try a real phone or another browser, or listen to the sound.

### Bugs

**1. The advice sends the crane to an edge that isn't there, and then warns it off the only way down.**

- *Input.* On Plate VI, deliver the armchair, the gramophone and the piano, and lift the telescope on floor 4. Walk to the second bay, and leave the hook at notch 8. The crane rises three times, to floor 7, which is one too many. Now do as the advice says.
- *Right answer.* Advice that gets the telescope down. Floor 7 has a railing at each end and no gap, and its awning bears 13 kg. The only way down is to push into the scaffolding until the crane slips.
- *What it did.* It says "Take it 1 floor down. To descend, walk off an edge." Going left, the crane leans on the railing for good. Going right, it snags, and the advice is "Slide the hook in! This load is too light to pass, so find a way round by another floor." Sliding in brings back "walk off an edge". Ignoring that warning drops the crane to floor 6, right over Professor Ito's window.
- The search found no edge within reach for the gramophone on that floor either, or for the cello on Plate V's floor 5. I played only the telescope.

**2. On a phone, scrolling the page from the picture sets a paused game going.**

- *Input.* Use a touch screen of 390 × 760. On Plate I, deliver the armchair at notch 10 from the left end of floor 2. Reload and tap Begin observing, so that you're standing back. Swipe straight up on the picture, to scroll to the toolbar, which is below the screen.
- *Right answer.* The page scrolls, and the game stays paused, as it does when the swipe begins on the caption. Nothing was asked of the hook.
- *What it did.* The page scrolls, and Stand back goes off. Within three seconds the crane has slipped to floor 1, and is stranded.
- A scroll can end a wait too. Lift the bathtub at notch 5, and flick upward on the picture, 12 pixels to the right for each 36 up. The page scrolls, the hook goes to notch 6, and the wait is over.

### For the owner to decide

README.md names each of these but the last, and I saw each one.

1. **A level crane beneath stone can wait for ever, and the advice doesn't help.** On Plate I, walk a few paces right, and lift the bathtub at notch 3. The plumb line reads "Level", and the advice is "To climb, bring the plumb line to its mark beneath a stone ledge", which is done already. Lower lets it rise, but nothing says so, and a slide tips it. The ticket asks for the wait, but SPEC.md says that it rises exactly when it's level. Should it rise, or should the advice say to press Lower?
2. **A tab that was left open can overwrite a climb.** Open Plate I in two tabs. Deliver the bathtub in the second, and then lift it in the first. After a reload, the second has lost its delivery, with no warning.
3. **Start over clears a saved climb at one click, and Z can't bring it back.** It's next to Plates. Should it ask first?
4. **Z at the frontispiece tears out a sketch before you've seen the climb.** With two things home, reload and press Z. The second delivery is gone from the save, and nothing redoes it.
5. **A slide that's asked for just before Lower doesn't prevent the wait.** At the start of Plate I, click notch 9 and press Space at once. The hook stops at the bathtub, the rest of the slide is dropped, and the crane waits. That fits "since the hook started down", but hardly "a player who has already asked for a slide loses no time".
6. **One damaged record costs all of them.** With one plate's favors saved as -1, the next change to the journal leaves it with no records. The old text is kept under another key. I could only cause this by hand.

## 2027-01-08, a second review, of 7fdc23b

The code is as the review above found it, so its two bugs stand. I looked elsewhere, again in the released page in Chromium.

- A script played all six plates to the end three times, at 4, 60 and 144 frames a second, taking the errands in listed, random and reverse order. It reloaded after every lift, favor and delivery but each plate's last. Every climb reopened with the same floor, load, deliveries and caption, and every record had the right count of favors. It never saw the crane rise while tipped.
- I tried double clicks and taps, two fingers at once, keys after a click outside the game, other keyboard layouts, a restart of the browser's graphics, the longest captions in 16 sizes of window, and 40 presses of Start over, for a leak.
- With a separate model of the rules, I searched every stance that each load can reach, with the errands in their listed order. It found no teeter at an edge that can't be saved.

Nothing panicked, and no proved rule broke. Touch and keyboard layouts were emulated. I didn't try another browser, or listen to the sound.

### Bugs

**1. After a double click on "Turn to Plate II", Space tears a sketch out of that plate's saved climb.**

- *Input.* Use a window of 1280 × 800. Deliver the piano on Plate II. Choose Plate I from the list, and finish it. Double-click the middle of "Turn to Plate II", wait a few seconds, and press Space.
- *Right answer.* The hook goes down, and the piano stays home, as it does after a single click. Space is Lower, and nobody asked to turn back.
- *What it did.* It turned back. The crane is in the street with the piano, the tally goes from "1 of 4 home" to "0 of 4 home", and the delivery is still gone after a reload. The double click had left the focus on Turn back, with no ring to show it. If you slide first, Space still turns back, but loses only the slide.

**2. A double click on Begin observing, or on a plate in the list, sets a saved climb going and lowers its hook.**

- *Input.* On Plate I, deliver the armchair at notch 9, from the left end of floor 2. Reload, and double-click Begin observing.
- *Right answer.* The climb reopens "standing back with the hook up", as README.md says, and as it does after a single click.
- *What it did.* Stand back goes off, and the hook goes down. Within three seconds the crane has slipped to floor 1, and is stranded. Z brings it back.
- It also sets the climb going after a double click or a double tap on a plate in the list, or on Close, wherever that lies over the picture. I saw that at 1280 × 800, 900 × 700 and 390 × 760.

**3. If the browser restarts its graphics, the building and most of the crane vanish, and the game plays on unseen.**

- *Input.* Open any plate in a Chromium whose canvases are drawn by its GPU process, and restart that process, as a driver's reset does. I used SwiftShader, and the DevTools command `Browser.crashGpuProcess`.
- *Right answer.* The picture comes back once the browser can draw again.
- *What it did.* The plate is blank paper, but for the owners' names and a few lines, such as the crane's legs, eye and plumb line. The pictures under "Moving in" are gone too. It's the same after 30 seconds of play, after Z, and after choosing that plate from the list. Nothing says what's wrong. Reloading or opening another plate brings the picture back, and the climb is kept.

### For the owner to decide

1. **Lower ignores a second thumb.** On a touch screen, slide the hook over the bathtub, keep that thumb on the slider or the picture, and tap Lower with the other. Nothing happens, though the advice is "Lower the hook now". That's how the browser treats any button, but the crane doesn't wait. With a thumb on the slider, a tap on the picture does work.
2. **The advice says to climb from a ledge that has no stone above it.** On Plate V, the bicycle can be lifted only from the right-hand ledge of floor 3. There the advice is "Take it 2 floors up. To climb, bring the plumb line to its mark beneath a stone ledge", but the only way on is to slip first. The search also found such ledges for Plate III's bookcase, Plate IV's rocking horse and Plate V's bathtub. Is that the puzzle, or should the advice say to go down?
3. **The advice at a snag can send you away from the right floor.** On Plate IV, carry the lemon tree to floor 1, and walk right, past Mr. Haddad, to the scaffolding. It says to "find a way round by another floor", though he's just to the left. Sliding in puts the advice right.
4. **On other keyboards, a second key turns back, and a named key may do nothing.** Y on a German keyboard, or W on a French one, tears out a saved sketch just as Z does. P on a Dvorak keyboard doesn't pause, and A on a French one doesn't slide. README.md gives only the letters.
