# Notes

## Open questions about the spec
- Should a finger stop a chat that the wheel is taking to its end from further back, once a row has sent it on? The owner has said so of a fling. A glide is treated alike, so that touch isn't a tap, and the chat no longer follows.

## Rules that must always hold
1. **I keep my place.** Content that's inserted above the item I'm reading leaves that item on exactly the same pixel.
2. **Scrolling one way never moves anything the other way,** once the gesture is locked.
3. **A fling ends somewhere sensible:** within bounds, and on a snap point if there are any.
4. **Frames stop.** Every fling ends, and when the library says that no frame is needed, nothing is moving.
5. **The content follows my finger.** Motion that a list can't use goes to the list around it, and none is lost or used twice.
6. **A bad call does no harm.** It's refused, it changes nothing, and it doesn't crash the toolkit. But passing one of an enum's constants is the caller's duty, as passing a good pointer is, and any other number aborts the process.
7. **I can read all of it with my finger lifted.** Every pixel of an item that snaps, and of any list whose snapping items all snap at their starts, shows at some place where the area can rest, given a viewport above 0.
8. **Resizing many items at once keeps my place.** The one I'm reading stays on exactly the same pixel, unless it shrinks out of view.
9. **The wheel loses nothing.** Where nothing snaps, the areas that are offered my turns take exactly what I turn until they reach their ends, however fast I turn and at any frame rate. But once an edit has sent an area on to its new end, a turn back counts from what it last showed.
10. **The wheel never stretches or bounces an area.** What it moves rests within bounds, and on a snap point if there are any.
11. **I can read all of it with the wheel.** Wheeling through a list by at most a viewport at a time, resting after each turn, skips no pixel that shows at any snap point.
12. **A chat stays at its end.** A marked area that's at its end, and that I leave alone, rests at its end whatever changes.
13. **I can scroll back.** If I've scrolled back, even by a pixel, the mark makes no difference. An unmarked area never starts to follow.
14. **Following never goes past the end,** and never moves another area.
15. **Nothing is skipped.** An area that's only easing or bouncing back never scrolls on past content because what it showed was removed.
16. **A fling never passes on more than my finger threw,** whatever is edited or marked meanwhile.
17. **A chat that's following keeps to its end** until I scroll back, jump short of its end or take the mark off. A turn back that it takes never leaves it going forward.

## Other rules
Distances and speeds here are in points, which are pixels at a scale of 100%.

- A gesture locks once it has gone more than 8 points, and those 8 don't scroll. It locks to the axis that it has gone furthest along. If the scale shrinks before then, what's already beyond the new 8 doesn't scroll either.
- A gesture that's nearer a diagonal than 2 to 1 goes both ways if the innermost scrolling area can. If only its lesser axis has anything to scroll, it takes that one.
- The owner is the innermost area with room to go the gesture's first way, or else the innermost that scrolls along that axis. Areas inside the owner don't move.
- An area whose content fits its viewport doesn't scroll or stretch.
- A drag first undoes any stretch, then scrolls from the owner outward, and then stretches the outermost area that scrolls. A stretch never exceeds the viewport.
- When an edit leaves a held area further out of bounds than it was, dragging back undoes all the stretch that then shows, pixel for pixel. Dragging out resists from wherever it has got to, and that part retraces as any finger's stretch does.
- An area that shrinks to fit under a finger, or is caught easing back after that, can still be dragged back, and until then it counts as scrolling when the gesture locks.
- Any stretch that a finger lands on is undone pixel for pixel too, whatever made it, even another finger that's still down. Dragging further out resists.
- An edit that leaves a stretch as it was doesn't change how it follows the finger.
- Release speed comes from the last 70 ms of movement, and nothing before a pause of over 50 ms counts. There's no fling below 50 points a second. The top speed is 8,000.
- A fling passes to the parent at the area's end, and the outermost area bounces. If a finger, the wheel or another fling has the parent, the child bounces.
- Distance that snapping or following adds to a fling is never passed on. An area uses up the finger's own throw first, so if an edit then takes its room away, the parent gets at most what's left of that.
- An area that's only easing or bouncing back passes nothing to its parent, however it's edited meanwhile.
- A fling picks the snap point that's nearest to where it would have stopped. From about 300 points a second along that axis, it picks one ahead, unless that's over a viewport beyond where it would have stopped.
- Of two snap points that are equally near, the smaller offset wins.
- A first finger stops the area under it and those around it. If any was moving, other than by following alone, the touch isn't a tap. A later finger stops nothing more, and is never a tap.
- A window has one gesture at a time. The newest finger leads it, and only the last to lift can fling. It does so at its own speed even if it never led, since two fingers that swipe together must fling whichever lifts last.
- If a finger stops a sideways fling and then scrolls down, the sideways area stays put until the finger lifts, and then settles on a snap point.
- A move or a frame with an earlier time than the last one for that finger or fling counts as at the same time. A fling starts at the time that its lift gives, so if that's before the finger's last move, its first frame skips ahead.
- The item being read is the first one that shows at all. Content that's inserted between two visible items pushes the later one along.
- If holding that item leaves the area out of bounds, the edit still leaves it on its pixel, and the next frames ease the area back.
- If the first visible item is resized, its start stays put. If it's removed or shrinks out of view, the next visible item stays put. If none is left, what followed them is shown.
- An area that's easing or bouncing back to an edge still rests at that edge if content is removed or shrinks, even all that it shows. One that's easing to a snap point goes no further than the content that it was bound for, or what followed that. A fling that's too weak to undo a stretch counts as easing back.
- A change of viewport, even to 0, leaves such an area bound for the same content, unless it's following its end. One that was returning to its start rests there, and one that was returning to its end does if the viewport is then put back.
- `set_items` leaves the content and the offset as `set_item` would, called on each from first to last, and a drag or a fling carries on. Rule 8 wins in the one case where they differ: the area is stretched at its start, and several empty items before the one being read grow.
- `set_items` is one edit. Only the length that the content ends up with can be too long, and an empty list at any index from 0 to the count changes nothing.
- An area at rest, unless it's following its end, snaps again when its viewport or something in view changes size, but not for a change out of view, a tap or `jump_to`.
- `jump_to` ends a fling or a glide where it says, even between snap points. An area that a finger has dragged or caught still snaps when the finger lifts.
- If an area is removed during a gesture, the areas around it carry on.

### The wheel
- An area's goal is where the wheel is still taking it, or else the offset that it last showed, brought within bounds. A turn moves the goal by pixels, at any scale, and only frames move the offset.
- An area glides to its goal, keeps moving while the turns keep coming, and rests within 0.2 seconds of its last turn, unless a touch or an edit steps in. Each frame shows it between the last frame and the goal.
- A turn is offered to the areas from the inside out, passing over those that don't scroll along its axis. Only what goes beyond an area's end is left for the next, and what none can use is dropped. It returns the innermost area that took any.
- The goal goes to the furthest snap point ahead that's within the distance. If there's none, it goes to the next one ahead, unless an inner area took part of this turn.
- An area takes a turn only if its goal moves, and it then drops its fling, bounce or easing. Other areas carry on, even a pager that was offered too little to turn a page.
- The wheel's owner is the outermost area whose goal the last turn moved. The next turn starts at the owner, if it's along the same axis, at most 500 ms later, and over the owner or an area inside it. If no area takes such a turn, the owner stays and the 500 ms start again.
- Any other turn starts afresh, and leaves no owner if no area takes it. Removing the owner also ends its run, but a touch or a jump doesn't.
- A time up to 500 ms before the last turn's counts as the same time, for the glide as well as the run.
- A turn that's earlier than that starts afresh, and glides from its own time. So does every glide in the window that was waiting for a later time, even if its area takes none of this turn.
- A turn of 0, or one while any finger is down, changes nothing and returns none. It doesn't count as the last turn. It's still refused for an unknown area or a bad time.
- A landing finger stops a glide as it stops a fling.
- After an edit, unless it's following its end, a glide aims for the distance that it had left, and rests as near to there as the bounds and snap points allow. If it can't go just that far, its 0.2 seconds start again. It passes nothing on.

### Following the end
- Areas start unmarked. Marking one, or taking the mark off, changes nothing but how it takes later edits, so an area that's already on its way finishes the trip. One that's waiting under a finger does too, unless another edit comes first.
- An area is at its end if, left alone, it would rest there. That includes one whose content fits, and one that's flung, gliding or easing there. Under a finger, it's where it would rest if the finger lifted without a fling, so a pager that would snap back to its last page counts.
- An edit to a marked area that's at its end holds the reader's place as usual, and the frames then take it to the new end. That takes 0.2 seconds from the next frame if it was at rest, and otherwise from the last frame, so it keeps up with a stream.
- A fling or a glide that's bound for the end goes on to the new one in the time that it had left, and if it came from further back, a finger or the wheel stops it as usual. If it has under 0.1 seconds left, or is already past the new end, following takes over. A fling that can reach the new end by itself is unchanged, and passes on what's left.
- Under a finger, an area waits, and follows when the finger lifts. A touch that lands while it's following only pauses it, and may be a tap.
- Following stops when the area is dragged, flung or wheeled back, or jumped anywhere short of its end. An inner area's fling is taken and doesn't bounce, unless the area has a fling of its own.
- Once an edit has sent an area on to a new end, whether that's further or nearer, a turn back counts from the offset that it last showed, whatever was carrying it there. That lasts until it rests or goes back, even if the mark comes off. An edit that's wholly above the view sends it nowhere new, so turns still add up.
- No number of touches or forward drags, flings or turns stops the following. A marked area that's flung forward while it's following, or from its very end, is still following. A touch stops that fling, so it isn't a tap, but the area follows when the finger lifts. A forward turn goes to the areas around it, as it would at the end.
