# Reviews

## 2027-01-08, of c24886c

Places are meters from the hub, with x to the right and y down. "On the tank" means First Push,
8 seconds after a click on the tank at (17, 0), with the clock then stopped.

### What was tried

- The built page in Chromium, by mouse, keys and two fingers: doing things twice, undoing after a
  restart and after a win, keys held through a dialog, full storage, a lost network and a reload.
- 139 random walks on the page, over all five missions, finished with Wait it out. Every foretold
  dose and ending matched the log.
- 2,500 random walks through the rules alone, with 10,570 kicks. None panicked, every kick had the
  speed that was aimed, no tank went through a truss, and each name stayed nearest to its own place.
- Not tried: a real phone, another browser, or how it sounds.

### One bug

**A double tap on a mission's card can lose the walk for good.**

- Input: on a phone of 390 by 844, open First Push, tap (17, 0) and tap Wait it out. Open Missions,
  and double-tap the title "2. The Broken Wheel". A double click does the same in a window of 1280
  by 800, on that card at pixel (800, 320).
- Right answer: what one tap gives. The Broken Wheel waits at 18.0 s, and Undo restart brings back
  First Push at 21.0 s. README.md says that starting over never loses a walk, and the owner asked
  never to lose one to a slip of the finger. The player gave no order in the new mission.
- What it did: she set off crawling in The Broken Wheel, with the clock running. The undo button
  read "Undo kick" and was disabled, Z did nothing, and the First Push walk was gone. It depends on
  where the card is tapped: the other four titles were harmless on that phone.

### For the owner to decide

1. **Wait it out can dose or kill her, though its ticket says that it never adds to her dose.**
   README.md asks about this. Open First Push and press W four times: she has 24.0, 48.0 and 81.9
   mSv, and then "Too much sun". It also makes a double click costly. On the tank, where the verdict
   is "she's safe", one skips two bursts and gives her 24.0 mSv, with nothing for Z to take back.
2. **A double click on Undo restart also takes back a kick, and there's no redo.** On the tank, drag
   by (9, 6), fix the antenna, press R and double-click the button. She's on the tank at 12.0 s, and
   the repair is undone.
3. **She's called safe for a burst that she can't outlast.** The Big One's last burst ends at 3:10,
   just as her air does. Click (2, -2), (16, -9), (14, -4), (4, 4), (-5, -5), (12, -4) and
   (18, -10), with W after each, and then (18, -10) again. The verdict is "she's safe", and at 2:49
   the radio says "She'll be safe for this burst if you leave her be." W then ends in "Out of air".
   The list's last line does foretell that.
4. **During a drag, a second finger's tap on Play, Restart or Log does nothing,** though their keys
   work, and lifting the first finger then kicks. Wait it out hears that finger even if it slides
   well off the button before it lifts.
5. **The arrow keys do nothing if the clock was stopped during her last step.** Open First Push, tap
   Left, press P at once, and hold Right. She stays put until Play is pressed or a hold is clicked.

## 2027-01-08, a second review, of 0e986f6

The code is the same as in the review above, so its bug and its questions still stand.

### What was tried

- The built page in Chromium, at 15 phone and tablet sizes, upright and sideways, including the
  smaller windows that a browser's own bars leave.
- Keys with the focus on a button, a row or the replay, with Caps Lock, and from other keyboards. A
  drag that ends off the picture, a right click during one, blocked storage, and the Back button.
- These held: two tabs that both won kept the better score, and a finished walk came back with its
  replay. In 50 random walks at 390 by 844, every name on the log's chart was in sight and nearest
  to its own place. The arrow keys could reach every neighboring handhold, sampled each 10 s in all
  five missions. The list caught up within a third of a second in The Big One.
- Not tried: a real phone, another browser, a screen reader, or how it sounds.

### Three bugs

**1. After a click on a toolbar button, Escape doesn't stop an aim, so the next K kicks.**

- Input: in a window of 1280 by 800, open First Push, click (17, 0), and click Wait it out with the
  mouse. Press K, look at the aim for a second, and press Escape. Then press K to aim afresh. It
  makes no difference if the mouse has left the button.
- Right answer: Escape lowers the aim, and K raises a new one with the clock still stopped at
  21.0 s. How to play gives Escape as "Stop aiming", and that's what happens if W is pressed in
  place of the click.
- What it did: the first K also brought up the button's tooltip, and the aim was still up after
  Escape. The next K made the kick that had been called off, and started the clock. Z can take it
  back. Escape is missed in the same way after a click on Pause or Faster, or after the mouse has
  come to rest on a button during an aim. A second Escape works.

**2. On a short phone, the countdown hides the dose, the air and the list of bursts.**

- Input: open any mission in a window of 375 by 553, which is about what a browser's bars leave of
  a phone of 375 by 667. Scroll the panel under the radio.
- Right answer: the gauges, each burst's row and the last line can be scrolled into view and read.
  The owner asked for the list to be easy to read on a phone too, and How to play says to look
  there before waiting a burst out.
- What it did: the countdown's card stays put and takes 73 of the panel's 89 pixels. Nothing else
  shows at first, and the rest can only be scrolled through a slit of 16 pixels, where one row is
  40. The slit is 19 pixels at 360 by 560, and 23 at 320 by 568.

**3. On a small phone that's held sideways, a name can label the wrong place.**

- Input: open The Big One in a window of 667 by 331, or of 568 by 320.
- Right answer: "Scrubber" is beside its repair at (-28, 0). README.md says that a name stays near
  its place, and the list of bursts tells her where to shelter by those names.
- What it did: "Scrubber" was at (-6, -17), just under the Battery's ring. That's 13 m from the
  Battery and 28 m from the Scrubber, whose ring had no name beside it. At 740 by 280, First Push
  has "Antenna" right under "Airlock", 29 m from the antenna. At 568 by 270, The Big One has
  "Airlock" against the Coolant's ring, and "Coolant" above the Shutter's. The names' width depends
  on the system's font, so the sizes may differ a little elsewhere.

### For the owner to decide

1. **Notices cover the station on a phone, and take its taps.** At 390 by 844, open First Push and
   tap the antenna three times. Three copies of "No handholds lead there" hide the top half of the
   picture for about 3 s, and a tap on the tank under them, at (-3, -16), gives no order.
2. **The letter keys need a Latin keyboard.** On a Russian one the K key does nothing, and no button
   stands in for it, so she can't be made to kick without a mouse or a finger.
