// What a device's reports are turned into.

pub module

// A family of buttons. A description names one by its position here, so add new ones at the end.
pub type Page = keyboard | pointer | headset | pedal

// A description names these by position too.
pub type Axis = x | y | z | wheel | pan | dial | throttle | brake | clutch

pub data Button { page: Page, code: u8 }

pub type Event =
  | pressed(Button)
  | released(Button)
  | moved_by(Axis, Int)  // A relative axis, such as a mouse's. The distance is never 0.
  | moved_to(Axis, Int)  // An absolute axis, such as a pedal's, when first seen or when it changes.

Event is Shown {
  fn text(self) -> Text {
    match self {
      :pressed(button) => "{button.page} button {button.code} pressed"
      :released(button) => "{button.page} button {button.code} released"
      :moved_by(axis, distance) => "{axis} moved by {distance}"
      :moved_to(axis, position) => "{axis} moved to {position}"
    }
  }
}

// What became of a report. Only the first two produce events, and the listing counts the next two.
pub type Outcome =
  | decoded
  | overflow  // Its buttons didn't count, and nor did an axis that shares a bit with its marker.
  | too_short
  | unknown_id
  | unplugged
