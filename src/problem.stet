// Why a call was refused. A refused call changes nothing.
pub type Problem =
  // No area has this id.
  | no_such_area
  // An area already has this id.
  | area_exists
  // The area doesn't scroll along this axis.
  | wrong_axis
  // An index or a count goes outside the area's items.
  | no_such_item
  // A size is below zero.
  | negative_size
  // The content would be longer than max_length, or the viewport than max_viewport.
  | too_long
  // A time is below zero, or above max_time.
  | bad_time
  // A scale is below 1 or above 10,000.
  | bad_scale
  // No finger with this id is down.
  | no_such_finger
  // A finger with this id is already down.
  | finger_is_down
