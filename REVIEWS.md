# Reviews

## 2027-01-08, of 3931d9e

I played the built page in Chromium, by keys, mouse and emulated touch, in five sizes of window. I tried the wait with a new load, turning back, reloading, keys behind the list of plates, drags that leave the picture or meet scaffolding, two tabs, six damaged climbs, a damaged journal, storage that's blocked or nearly full, and 40 seconds of random input on each plate. I also searched each floor, with each load that might have to go down from it, for an edge to walk off. Nothing panicked, and no proved rule broke. I didn't try a real phone or another browser, or listen to the sound.

### Bugs

**1. The advice sends the crane to an edge that isn't there, and then warns it off the only way down.**

- *Input.* On Plate VI, deliver the armchair, the gramophone and the piano, and lift the telescope on floor 4. Walk to the second bay, and leave the hook at notch 8. The crane rises three times, to floor 7, which is one too many. Now do as the advice says.
- *Right answer.* Advice that gets the telescope down. Floor 7 has a railing at each end and no gap, and its awning bears 13 kg. The only way down is to push into the scaffolding until the crane slips.
- *What it did.* It says "Take it 1 floor down. To descend, walk off an edge." Going left, the crane leans on the railing for good. Going right, it snags, and the advice is "Slide the hook in! This load is too light to pass, so find a way round by another floor." Sliding in brings back "walk off an edge". Ignoring that warning drops the crane to floor 6, right over Professor Ito's window.
- The search found no edge within reach for the gramophone on that floor either, or for the cello on Plate V's floor 5. I played only the telescope.

**2. On a phone, scrolling the page from the picture sets a paused game going.**

- *Input.* Use a touch screen of 390 × 760. On Plate I, deliver the armchair at notch 10 from the left end of floor 2. Reload and tap Begin observing, so that you're standing back. Swipe straight up on the picture, to scroll to the toolbar, which is below the screen.
- *Right answer.* The page scrolls, and the game stays paused, as it does when the swipe begins on the caption. Nothing was asked of the hook.
- *What it did.* The page scrolls, and Stand back goes off. Within three seconds the crane has slipped to floor 1, and is stranded.
- A scroll can end a wait too. Lift the bathtub at notch 5, and flick upward on the picture, 12 pixels to the right for each 36 up. The page scrolls, the hook goes to notch 6, and the wait is over.

### For the owner to decide

README.md names each of these but the last, and I saw each one.

1. **A level crane beneath stone can wait for ever, and the advice doesn't help.** On Plate I, walk a few paces right, and lift the bathtub at notch 3. The plumb line reads "Level", and the advice is "To climb, bring the plumb line to its mark beneath a stone ledge", which is done already. Lower lets it rise, but nothing says so, and a slide tips it. The ticket asks for the wait, but SPEC.md says that it rises exactly when it's level. Should it rise, or should the advice say to press Lower?
2. **A tab that was left open can overwrite a climb.** Open Plate I in two tabs. Deliver the bathtub in the second, and then lift it in the first. After a reload, the second has lost its delivery, with no warning.
3. **Start over clears a saved climb at one click, and Z can't bring it back.** It's next to Plates. Should it ask first?
4. **Z at the frontispiece tears out a sketch before you've seen the climb.** With two things home, reload and press Z. The second delivery is gone from the save, and nothing redoes it.
5. **A slide that's asked for just before Lower doesn't prevent the wait.** At the start of Plate I, click notch 9 and press Space at once. The hook stops at the bathtub, the rest of the slide is dropped, and the crane waits. That fits "since the hook started down", but hardly "a player who has already asked for a slide loses no time".
6. **One damaged record costs all of them.** With one plate's favors saved as -1, the next change to the journal leaves it with no records. The old text is kept under another key. I could only cause this by hand.
