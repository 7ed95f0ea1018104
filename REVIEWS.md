# Reviews

## 2027-01-08, at 46d383e

I worked the built page in Chromium, with real key and pointer events where those matter.

- **Cards:** 3,416 generated panels, half of them mirrored, against a separate table of edges and
  turns. The letters, curves and "from" and "next" lines were all right, and those lines touched nothing.
- **Repeating and placing:** about 900 requests against exact geometry, mixed with edits, drags,
  Escape, Undo and mirroring. Odd and huge amounts too.
- **Saving:** two tabs, a frozen tab, the Back button, full or damaged storage, and files that were cut
  short, empty or opened twice. Deleting and getting back. Sequences of 0, 200 and 205 steps.
- **Printing and words:** the question about broken turns, PDFs of up to 21 sheets, PDFs in dark mode
  and at a phone's size, and reminders in shorthand and in other scripts.

Not tried: paper, touch, or any other browser.

### Bugs, worst first

Each begins on a fresh page, with "Serpentine steps" open.

1. **A turn's name is printed at the wrong joint, with no caution.**
   - Input: untick the phrase at step 7, tick it at step 8, and give steps 6 and 7 the reminder "bend".
   - Right: on panel 2, "change" stands at the joint between RBI and RBO, or has a line to it and a
     caution. README.md says that a label names the joint that it's nearest.
   - Seen: "change" is printed across the far end of RBO, 2 mm from that joint and 10 mm from its own.
     The turn there is a mohawk, as "next: mohawk to LFO" says just above. There's no line or caution.
     On 27 of 1,140 ordinary generated panels, a turn's name was plainly nearer the panel's last joint
     than its own, with no caution. It happens to a broken turn's ✗ too.
2. **Ctrl+Z in a text field writes one sequence's words into another.**
   - Input: click step 1's reminder, and press Ctrl+A and Backspace. Choose New, "Sample: Waltz eight".
     Click step 3's reminder, and press Ctrl+Z.
   - Right: the last change is undone, or nothing happens. "Waltz eight" never had those words.
   - Seen: step 1 of "Waltz eight" gets "left arm leads", which is saved and is on its card. If step 3's
     reminder is the one cleared, the waltz's becomes "free foot in frontcheck the shoulders".
3. **Ctrl+Z in a text field takes a mirrored reminder off the list to read over.**
   - Input: type "turn right away" as step 2's reminder, and turn on "Mirror everything". Click that
     reminder, or the Skater field, and press Ctrl+Z.
   - Right: either something is undone, or "turn left away" stays listed. She never typed it, and
     README.md says that no words differ from what was typed unless they're listed.
   - Seen: the mirror stays on and the card says "turn left away", but step 2 has gone from the list,
     along with its "Keep as typed".
4. **An edit in one tab is lost, without a word, while another tab is busy.**
   - Input: open the page in two windows. In the first, open "Waltz eight" and add 24 copies of the whole
     sequence. Type "bend the knees" as step 1's reminder, at five keys a second. Within four seconds of
     the last key, click "Mirror everything" in the second window.
   - Right: both edits are kept, or the page says that one wasn't. README.md says that work is kept.
   - Seen: the reminder is kept, but both windows end up unmirrored, with no message (4 tries of 4). With
     40 steps, or after a long pause, both are kept. On a short sequence, two edits at the same instant
     also lost one.
5. **Repeat can move the selection into the copy.**
   - Input: choose New, "Sample: Waltz eight". Open "Serpentine steps" from "My sequences", and click
     step 12's reminder. Open "Waltz eight" again, which shows "Step 8 of 8", and press Repeat.
   - Right: "Step 8 of 12". README.md says that the selection stays where it was.
   - Seen: "Step 12 of 12", and the box now offers "Repeat steps 9 to 12". So the next Repeat or
     "Remove step" would act on the copy.
6. **Mirroring garbles words in some other languages.**
   - Input: give a step the Vietnamese reminder "thẳng lưng" (straight back), and mirror.
   - Right: no change. README.md says that other languages are never swapped or listed.
   - Seen: "thẳng rưng", which is listed. "lặp lại rồi quay" becomes "rặp rại lồi quay", and the
     Azerbaijani "rəqs" becomes "ləqs".

### For the owner to decide

These may be deliberate, but each could hurt a user.

- **Some sides aren't swapped, and so aren't listed.** "rt arm, lt hip", "lefthand up", "two LFOs",
  "LO then RI", "LXF, RXB" and "clock-wise" all keep the old side on a mirrored card, with no warning.
  So do a title such as "Left-foot rockers" and the German "linker Arm". Should the list show all words
  while the mirror is on?
- **Any edit accepts a whole mirrored reminder.** Add " now" to the mirrored "turn left away", and it
  leaves the list with "left" still in it.
- **A look-alike can still be swapped.** Mirror "left arm", change "right arm" to "right angle" by its
  last letters, and mirror back. It reads "left angle".
- **Mirrored words can outgrow their field.** The phrase name "Clockwise circle 1" becomes
  "Counterclockwise circle 1". Delete its "1", and the field won't take a "2".
- **A label that "may touch a line" can be struck through by it,** with no caution. That was so on 17 of
  the 1,140 ordinary panels. In the ticket's case 7, the lobe runs into "12–15" on panel 1. In bug 1's
  sequence, make the turn into step 7 a bracket, and its ✗ is printed over the lobe's arrowhead.
- **Any edit in another tab ends Undo,** so a sequence that was just deleted is then gone for good. The
  question before deleting only warns of a reload.
- **A held sequence of over 200 steps can be saved to a file that the page then refuses.** Only README.md
  warns of it.
- **Typing is slow at 200 steps.** Ten keys in a reminder took 12 s, or 21 s with a phrase on every step.
  At 40 steps they took 1 s.
