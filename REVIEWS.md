# Reviews

## 2027-01-08, of c24886c

Places are meters from the hub, with x to the right and y down. "On the tank" means First Push,
8 seconds after a click on the tank at (17, 0), with the clock then stopped.

### What was tried

- The built page in Chromium, by mouse, keys and two fingers: doing things twice, undoing after a
  restart and after a win, keys held through a dialog, full storage, a lost network and a reload.
- 139 random walks on the page, over all five missions, finished with Wait it out. Every foretold
  dose and ending matched the log.
- 2,500 random walks through the rules alone, with 10,570 kicks. None panicked, every kick had the
  speed that was aimed, no tank went through a truss, and each name stayed nearest to its own place.
- Not tried: a real phone, another browser, or how it sounds.

### One bug

**A double tap on a mission's card can lose the walk for good.**

- Input: on a phone of 390 by 844, open First Push, tap (17, 0) and tap Wait it out. Open Missions,
  and double-tap the title "2. The Broken Wheel". A double click does the same in a window of 1280
  by 800, on that card at pixel (800, 320).
- Right answer: what one tap gives. The Broken Wheel waits at 18.0 s, and Undo restart brings back
  First Push at 21.0 s. README.md says that starting over never loses a walk, and the owner asked
  never to lose one to a slip of the finger. The player gave no order in the new mission.
- What it did: she set off crawling in The Broken Wheel, with the clock running. The undo button
  read "Undo kick" and was disabled, Z did nothing, and the First Push walk was gone. It depends on
  where the card is tapped: the other four titles were harmless on that phone.

### For the owner to decide

1. **Wait it out can dose or kill her, though its ticket says that it never adds to her dose.**
   README.md asks about this. Open First Push and press W four times: she has 24.0, 48.0 and 81.9
   mSv, and then "Too much sun". It also makes a double click costly. On the tank, where the verdict
   is "she's safe", one skips two bursts and gives her 24.0 mSv, with nothing for Z to take back.
2. **A double click on Undo restart also takes back a kick, and there's no redo.** On the tank, drag
   by (9, 6), fix the antenna, press R and double-click the button. She's on the tank at 12.0 s, and
   the repair is undone.
3. **She's called safe for a burst that she can't outlast.** The Big One's last burst ends at 3:10,
   just as her air does. Click (2, -2), (16, -9), (14, -4), (4, 4), (-5, -5), (12, -4) and
   (18, -10), with W after each, and then (18, -10) again. The verdict is "she's safe", and at 2:49
   the radio says "She'll be safe for this burst if you leave her be." W then ends in "Out of air".
   The list's last line does foretell that.
4. **During a drag, a second finger's tap on Play, Restart or Log does nothing,** though their keys
   work, and lifting the first finger then kicks. Wait it out hears that finger even if it slides
   well off the button before it lifts.
5. **The arrow keys do nothing if the clock was stopped during her last step.** Open First Push, tap
   Left, press P at once, and hold Right. She stays put until Play is pressed or a hold is clicked.
