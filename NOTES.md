# Notes

## Open questions about the spec
1. **Which item is "the visible item" when several are?** We take the first one that shows at all. Content that's inserted between two visible items pushes the later one along.
2. **What if holding that item leaves the area out of bounds,** as in a list that's shorter than its viewport? The edit leaves the item on its pixel, and the next frames ease the area back into bounds. The other choice was to leave a gap at the end, with the new content hidden.
3. **Are an area's two ends snap points?** Not unless an item snaps there, since the spec says "on a snap point if there are any". So a fling can't rest on a header that doesn't snap, or in the middle of an item that's taller than the viewport. An item of size 0 adds a snap point anywhere.
4. **What if a finger stops a sideways fling, and then scrolls down?** The sideways area stays put until the finger lifts. It then settles on a snap point, since its own fling still has to.

## Rules that must always hold
1. **I keep my place.** Content that's inserted above the item I'm reading leaves that item on exactly the same pixel.
2. **Scrolling one way never moves anything the other way,** once the gesture is locked.
3. **A fling ends somewhere sensible:** within bounds, and on a snap point if there are any.
4. **Frames stop.** Every fling ends, and when the library says that no frame is needed, nothing is moving.
5. **The content follows my finger.** Motion that a list can't use goes to the list around it, and none is lost or used twice.
6. **A bad call does no harm.** It's refused, it changes nothing, and it doesn't crash the toolkit.
