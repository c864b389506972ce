# Reviews

## 2027-01-07, at 96cbadb

I called the library from C. I tried marks that change during a fling, streams under touches and turns, wild times, empty rows, and up to a million rows edited in different orders. I also played 300,000 random sessions on three nested areas, replaying each with further edits, with edits that change nothing, and at another frame rate. Every session came to rest within bounds and in time. Wherever the innermost area was marked and would have rested at its end, it still did after further edits to it.

Below, areas are vertical, the scale is 100%, viewports are 600 and frames are 16 ms apart, unless a case says otherwise. "The chat" is 100 free rows of 50, marked.

### Bugs, worst first

**1. Following can throw the page around a chat by thousands of pixels.**
- Input: The chat is at 4000, inside a page of 200 free rows of 50 that's at 0. A finger lands on the chat, moves up by 12 every 10 ms, eight times, and lifts. Then come a frame, an appended row of 5000, a frame, taking the mark off, a frame, and removing that row. Frames run until none is needed.
- Right answer: The page rests at 126 or less. That's all that the finger's fling has left at the chat's end, and the ticket and rule 14 say that following never moves another area. The page does rest at 126 if the chat was never marked, and at 0 if the mark stays on.
- Seen: The page rests at 4836. If the row shrinks to 2000 and isn't removed, it rests at 3000, against 0 both without a mark and with the mark left on.

**2. Resizing every row takes minutes, unless it's done in order.**
- Input: An area at rest has n rows of 50 that snap at their starts, and is jumped to its middle. `set_item` makes each row 60, working outward from the view: n/2, n/2 - 1, n/2 + 1, n/2 - 2 and so on. A toolkit that measures the nearest rows first would do this.
- Right answer: About 50 ms for a million rows. README.md gives that for resizing them all "one by one", and names no order. First to last took 73 ms, and last to first 43 ms.
- Seen: 2.6 s for 100,000 rows, 10.6 s for 200,000, and 479 s for a million. A scattered order (row i × 618,041 mod n) took 1.5 s for 100,000, and 465 s for a million. Other jobs were running during the two longest.

**3. Hiding rows one by one takes minutes.**
- Input: An area at rest at 0 has n free rows of 50. A filter keeps the first row, and hides each of the others in order, by `set_item` with a size of 0.
- Right answer: Well under a second. One `set_items` does the same to 100,000 rows in 4 ms, and so does `set_item` on each if the first row is hidden too. README.md warns of "longer if thousands of rows fit in a viewport", but not of minutes, and this area isn't flung, gliding or held.
- Seen: 16 s for 100,000 rows, and 233 s for 300,000, with other jobs running.

**4. Where a fling rests can depend on the frame rate, if an edit has just displaced the parent.** This one is slight.
- Input: A page of 100 free rows of 50 is at 4400. Inside it, a list of 20 such rows has a viewport of 300, and is at 132. A finger lands on the list, moves down by 20 every 10 ms, twice, and lifts. The page's viewport becomes 900 before any frame.
- Right answer: The same place at any frame rate. README.md's one exception is a parent with a fling of its own, and this one has none.
- Seen: The page rests at 3547, 3550 and 3554, with frames 8, 16 and 32 ms apart.

### For the owner to decide

The notes or the ticket allow each of these, but each could hurt a user. I saw them all.

- **Taps hardly work while a reply streams.** With the chat at its end and its last row growing by 20 every sixth frame, 6 of 200 touches could be taps. A link or a Stop button in the chat would seem dead.
- **A wild time on a lift or a frame still keeps frames running.** A fling whose lift is stamped an hour ahead asks for frames for that hour, and so does a wild turn that no other turn follows. If one frame is stamped an hour ahead just after a row arrives, the chat stops following: ten rows and ten seconds later it was still at 4400, and asking for frames.
- **Some free rows can't be read with the finger lifted.** A list repeats four items: 50 that snaps at its end, 500 free, 50 that snaps at its start, and 500 free. It rests at 550 and then at 1650, by finger or by wheel, so the 500 pixels from 1150 never show at rest. README.md names this limit.
- **A reader who has scrolled back is taken to the end if the content shrinks for a moment.** The chat is at 1000, and is reloaded by removing its rows and inserting them again, with no frame between. It rests at 4400. Likewise, if it's 30 short of its end, and a typing row of 40 is removed before a message of 500 is appended, it follows to 4900.
- **Scrolling back doesn't stop a chat that's still at 0.** A marked area of five rows of 50, inside a page, gets a row of 2000. A drag or a turn back before it has moved goes to the page, and the chat still runs on to 1650.
- **A log with limited scrollback is slow.** With 100,000 rows, removing the first and appending one takes 0.15 ms a line, so 200,000 lines took 29 s. README.md advises batches for insertions at the top, but not for removals.
- **The open question in NOTES.md is real.** The chat is at 4200, and a fling in an area inside it would take it to its end. If a row of 500 arrives just after the lift, it rests at 4490, which is 410 short, and no longer follows.

## 2027-01-07, at 84b7c67

I called the library from C, and looked where the review above didn't: an edit while an area eases back or is pulled to a snap point, several gestures during one stream, rotating a window, and many areas. The code hasn't changed since that review, so its bugs are still open. The cases use its defaults.

These showed nothing wrong:
- 50,000 random sessions on four nested areas, with both axes, three fingers and four scales, gave the same frames with other ids, a later clock, a moved window, or unrelated areas coming and going. Refused calls changed nothing in 20,000. With the axes swapped, three sessions differed, and the two that I traced locked on a diagonal tie.
- Insertions above the view showed in no frame of 200,000 flings, glides and snaps. Flings from known speeds went the right distance, at three scales and five touch rates.
- Memory stayed level over two million areas that came and went, and with one Scroller handed among 5,000 threads. Valgrind found no leak or error.

### Bugs, worst first

**1. Removing what's in view while an area eases back scrolls past content that the reader hasn't seen.**
- Input: A horizontal list at 0 has ten cards of 300 that snap at their starts, in a viewport of 400. The first card is removed, a frame runs, and the new first card is removed, as when someone dismisses two in a row.
- Right answer: It rests at 0. NOTES.md says that if no visible item is left, "what followed them is shown", and nobody has scrolled. It does rest at 0 with no frame between the removals.
- Seen: It's at 0 just after the second removal, and then moves by itself to 300, so the third card is wholly out of view. Ten frames between the removals give the same.
- Pull to refresh does it too. A list of 100 free rows of 50 is pulled to -198 and let go without a fling, a frame runs, and its first 20 rows are removed. It rests at 197, against 0 if they're removed before the lift. Setting the viewport to 0 and back, in place of the removal, also gives 197.
- So does the other end. That list is at 4400, unmarked, and its last eight rows are removed twice, with a frame between. It rests at 3200, against its end, 3600, with no frame between.

**2. Flicking forward twice can stop a chat from following.**
- Input: The chat is at its end. It gets a row of 200, a frame, a flick forward (a finger moves up by 10 every 10 ms, five times, and lifts), a frame, a row of 500, a frame, and a gentler flick forward (by 4, five times).
- Right answer: It rests at its end, 5100, as it does without the first flick. The reader never went back, and NOTES.md says "Dragging, flinging or wheeling forward doesn't stop it". NOTES.md does let a finger stop a fling that's bound for the end, but this chat was already following when it was first flicked.
- Seen: It rests at 4585, and stays there when another row comes. In the stream of the ticket's case 4, two forward flicks at random speeds ended the following in 218 of 2,000 trials.

**3. An edit can give the parent far more motion than the finger threw, with no mark anywhere.** It resembles bug 1 of the review above.
- Input: A page of 200 free rows of 50 is at 0. Inside it, a pager at 0 has two pages of 600 that snap at their starts. A finger lands on the pager, moves up by 4 every 10 ms, five times, and lifts. A frame runs, and the second page is removed.
- Right answer: The page rests at 84 or less. That's the whole fling, as the same flick on the page itself shows, and rule 5 passes on only the motion that the list can't use.
- Seen: The page rests at 579.

**4. A turn back can leave a chat running forward by thousands of pixels.** This one needs the turn to come within 0.2 seconds of the last.
- Input: The chat is at 4300. It gets a turn of 120, a frame, a row of 2000, a frame that shows 4820, and a turn of -120.
- Right answer: It goes no further forward. The ticket says that scrolling back by any means stops the following, and NOTES.md that "a turn back counts from the offset that it last showed", which gives 4700. It does go back by 120 if seven frames come before the row. Unmarked, it rests at 4280.
- Seen: It runs on to 6280, past the reply that the reader turned back to read.

### For the owner to decide

I saw each of these. The notes allow them, or say nothing.

- **Rotating the window can turn a marked pager's page.** It has ten pages of 400 in a viewport of 400, and is on the ninth, at 3200. `set_viewport` and then `set_items` make both 800, and it rests on the tenth, at 7200, against 6400 unmarked. Calling them in the other order avoids that, but then it happens on rotating back. No call changes both at once, and README.md gives no order.
- **Removing areas one by one is quadratic.** With a carousel in each row of a page, removing them in order took 3 s for 10,000 and 49 s for 30,000, and hadn't finished after seven minutes for 100,000. Removing the page with 30,000 inside took 12 ms. README.md gives no limit on areas, and no advice.
- **A reader at the top of a log with limited scrollback sees a gap.** With 1,000 rows of 20, and one removed and one appended before each frame, the offset stays at -159 for as long as the stream lasts. With eight a frame, it jumps between -493 and 27, about ten times a second. Anyone who stays scrolled back in such a log reaches its top.
- **A held arrow key can go dead.** A list of 20 free rows of 50, with a viewport of 300, is inside a page. Twenty turns of 40, 33 ms apart, take it to its end, and then move the page. Ten seconds of turns of -40 follow at the same rate. The page goes back to 0, but the list stays at 700, and 297 of the 300 turns return none.
