# Reviews

Fixed since: the first review's bugs 1, 2 and 3, and the second review's bug 2. So are two of the
second's gaps, the swipe that reshapes the tracing and the phrase's name that runs shortcuts.

## 2027-01-08, at 46d383e

I worked the built page in Chromium, with real key and pointer events where those matter.

- **Cards:** 3,416 generated panels, half of them mirrored, against a separate table of edges and
  turns. The letters, curves and "from" and "next" lines were all right, and those lines touched nothing.
- **Repeating and placing:** about 900 requests against exact geometry, mixed with edits, drags,
  Escape, Undo and mirroring. Odd and huge amounts too.
- **Saving:** two tabs, a frozen tab, the Back button, full or damaged storage, and files that were cut
  short, empty or opened twice. Deleting and getting back. Sequences of 0, 200 and 205 steps.
- **Printing and words:** the question about broken turns, PDFs of up to 21 sheets, PDFs in dark mode
  and at a phone's size, and reminders in shorthand and in other scripts.

Not tried: paper, touch, or any other browser.

### Bugs, worst first

Each begins on a fresh page, with "Serpentine steps" open.

1. **A turn's name is printed at the wrong joint, with no caution.**
   - Input: untick the phrase at step 7, tick it at step 8, and give steps 6 and 7 the reminder "bend".
   - Right: on panel 2, "change" stands at the joint between RBI and RBO, or has a line to it and a
     caution. README.md says that a label names the joint that it's nearest.
   - Seen: "change" is printed across the far end of RBO, 2 mm from that joint and 10 mm from its own.
     The turn there is a mohawk, as "next: mohawk to LFO" says just above. There's no line or caution.
     On 27 of 1,140 ordinary generated panels, a turn's name was plainly nearer the panel's last joint
     than its own, with no caution. It happens to a broken turn's ✗ too.
2. **Ctrl+Z in a text field writes one sequence's words into another.**
   - Input: click step 1's reminder, and press Ctrl+A and Backspace. Choose New, "Sample: Waltz eight".
     Click step 3's reminder, and press Ctrl+Z.
   - Right: the last change is undone, or nothing happens. "Waltz eight" never had those words.
   - Seen: step 1 of "Waltz eight" gets "left arm leads", which is saved and is on its card. If step 3's
     reminder is the one cleared, the waltz's becomes "free foot in frontcheck the shoulders".
3. **Ctrl+Z in a text field takes a mirrored reminder off the list to read over.**
   - Input: type "turn right away" as step 2's reminder, and turn on "Mirror everything". Click that
     reminder, or the Skater field, and press Ctrl+Z.
   - Right: either something is undone, or "turn left away" stays listed. She never typed it, and
     README.md says that no words differ from what was typed unless they're listed.
   - Seen: the mirror stays on and the card says "turn left away", but step 2 has gone from the list,
     along with its "Keep as typed".
4. **An edit in one tab is lost, without a word, while another tab is busy.**
   - Input: open the page in two windows. In the first, open "Waltz eight" and add 24 copies of the whole
     sequence. Type "bend the knees" as step 1's reminder, at five keys a second. Within four seconds of
     the last key, click "Mirror everything" in the second window.
   - Right: both edits are kept, or the page says that one wasn't. README.md says that work is kept.
   - Seen: the reminder is kept, but both windows end up unmirrored, with no message (4 tries of 4). With
     40 steps, or after a long pause, both are kept. On a short sequence, two edits at the same instant
     also lost one.
5. **Repeat can move the selection into the copy.**
   - Input: choose New, "Sample: Waltz eight". Open "Serpentine steps" from "My sequences", and click
     step 12's reminder. Open "Waltz eight" again, which shows "Step 8 of 8", and press Repeat.
   - Right: "Step 8 of 12". README.md says that the selection stays where it was.
   - Seen: "Step 12 of 12", and the box now offers "Repeat steps 9 to 12". So the next Repeat or
     "Remove step" would act on the copy.
6. **Mirroring garbles words in some other languages.**
   - Input: give a step the Vietnamese reminder "thẳng lưng" (straight back), and mirror.
   - Right: no change. README.md says that other languages are never swapped or listed.
   - Seen: "thẳng rưng", which is listed. "lặp lại rồi quay" becomes "rặp rại lồi quay", and the
     Azerbaijani "rəqs" becomes "ləqs".

### For the owner to decide

These may be deliberate, but each could hurt a user.

- **Some sides aren't swapped, and so aren't listed.** "rt arm, lt hip", "lefthand up", "two LFOs",
  "LO then RI", "LXF, RXB" and "clock-wise" all keep the old side on a mirrored card, with no warning.
  So do a title such as "Left-foot rockers" and the German "linker Arm". Should the list show all words
  while the mirror is on?
- **Any edit accepts a whole mirrored reminder.** Add " now" to the mirrored "turn left away", and it
  leaves the list with "left" still in it.
- **A look-alike can still be swapped.** Mirror "left arm", change "right arm" to "right angle" by its
  last letters, and mirror back. It reads "left angle".
- **Mirrored words can outgrow their field.** The phrase name "Clockwise circle 1" becomes
  "Counterclockwise circle 1". Delete its "1", and the field won't take a "2".
- **A label that "may touch a line" can be struck through by it,** with no caution. That was so on 17 of
  the 1,140 ordinary panels. In the ticket's case 7, the lobe runs into "12–15" on panel 1. In bug 1's
  sequence, make the turn into step 7 a bracket, and its ✗ is printed over the lobe's arrowhead.
- **Any edit in another tab ends Undo,** so a sequence that was just deleted is then gone for good. The
  question before deleting only warns of a reload.
- **A held sequence of over 200 steps can be saved to a file that the page then refuses.** Only README.md
  warns of it.
- **Typing is slow at 200 steps.** Ten keys in a reminder took 12 s, or 21 s with a phrase on every step.
  At 40 steps they took 1 s.

## 2027-01-08, second review, at 068cd54

The code is the same as above, so those findings stand. I worked the built page in Chromium, and looked
where that review didn't.

- **Touch,** emulated at a phone's size and a tablet's: taps, drags, scrolling, pinching and two fingers.
- **Editing:** 1,760 random clicks, drags and keys at four widths, with splitting, removing, mending and
  Undo. After each, the controls, the list, the card and the ✗ marks agreed with what was saved.
  Shortcuts from the form's controls, typing through an input method, and playback too.
- **Drawings:** the rink, the cover, the tiny rinks and the entry arrows of 320 generated sequences, with
  1,592 panels. Every tiny rink was turned with its phrase.
- **Saving:** a browser killed 0 to 2 s after an edit, three kills in a row, blocked storage, 400
  sequences, odd file names, and storage and files from two earlier versions of the page. No saved work
  was lost.
- **Printing** with a menu, a dialog or a message open, with large type, and in high contrast. All was well.

Not tried: paper, a real touch screen, a screen reader, or any other browser.

### Bugs, worst first

Each begins on a fresh page, with "Serpentine steps" open. A phone here is 390 by 800, with touch.

1. **Undo stops after 200 changes, so a deleted sequence can be lost despite the page's promise.**
   - Input: choose New, "Sample: Waltz eight". Open "Serpentine steps" and delete it. Make 200 changes,
     such as clicks on "Mirror everything", and then press Undo until it's dimmed.
   - Right: "Serpentine steps" comes back, or the limit is stated. The question says "Undo can bring it
     back, but not after the page is reloaded". README.md says that Undo lasts until a reload, or until
     another tab changes a sequence.
   - Seen: it's gone for good, with one tab and no reload. After 199 changes it does come back.
2. **Scrolling on a phone can change the cuff's size.**
   - Input: on a phone, scroll down with a straight upward swipe that begins on the wrist slider's track,
     near its right end and well away from its knob.
   - Right: the page scrolls, and the wrist stays at 170 mm. She only scrolled.
   - Seen: the page scrolls, and the wrist becomes 220 mm, which is saved. There's no message, so the cuff
     is 50 mm too long unless she reads the size again.
3. **A second finger throws away a drag, and adds a step.**
   - Input: on a tablet, drag the joint between steps 8 and 9 with one finger. Before letting go, touch
     open ice with another finger and lift it, as a knuckle might. Then let go.
   - Right: the joint moves, or at worst nothing changes. Two fingers on open ice draw nothing otherwise.
   - Seen: the joint goes back, and a 13th step runs to where the second finger touched. It's saved, with
     no message or caution.
4. **Labels on the rink are written over each other, with open ice beside them.**
   - Input: on a phone, resize the tracing to 80%.
   - Right: each label can be read. README.md says that a label with no room gets a line to what it names,
     on the rink too, and lets a crowded label touch only a line.
   - Seen: "change" and "step 6" are on the same spot, and neither can be read. Generated tracings show it
     on a wide screen too, and over edge letters, as with "change" across "RBO".
5. **In high contrast, every step's Counts box is blank.**
   - Input: turn on forced colors, as Windows' contrast themes do. I emulated both light and dark.
   - Right: the boxes read 2, 4, 2 and so on, as they otherwise do.
   - Seen: each has only its arrow. The "on 1–2" beside it still shows.

### For the owner to decide

These may be deliberate, but each could hurt a user.

- **A swipe meant to scroll a phone often reshapes the tracing.** The rink fills most of the screen, and
  19 of 60 upward swipes from random spots on it made an edit. Three changed an edge. Undo is off the
  screen by then.
- **A tap that slips can reverse an edge.** Press 10 px inside step 11's curve to select it, and slip 7 px
  along it. RFI becomes RFO, and the twizzle is marked. A mouse does it with a slip of 5 px.
- **Clicking a turn's name or a phrase's flag on the rink adds a step,** though clicking an edge's label
  selects one. Try "mohawk", or flag 2.
- **Typing a phrase's name straight after ticking it runs shortcuts.** Tick step 2 and type "Spiral and
  turn". The tick still has the focus, so each "a" adds a step to the end, with no message.
- **Redo can change a sequence that isn't shown.** Remove a step from "Serpentine steps", and open another
  sequence. Undo returns to the serpentine and restores the step. Redo removes it again, but shows the other.
- **A short lobe can print with no curve to see, and no caution.** In "Swing rolls", untick step 4, and drag
  the end of step 1 to 2.5 m from the end of step 2. On panel 1, LFO is just a blot of arrowhead and tick.
- **Splitting a step of one count adds a count,** which puts the rest of its phrase a beat later. Other
  splits keep the total. Try step 6.
