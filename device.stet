// What the driver asks of a device.

pub module

pub data Identity { vendor: u16, model: u16, revision: u16 }

Identity is Shown {
  fn text(self) -> Text { "{@vendor.hex(4)}:{@model.hex(4)} revision {@revision}" }
}

// No operation waits. Any of them may find that the device has gone. A driver can't tell one
// device's reports from another's, so `read_report` must answer `:unplugged` before it gives
// another's.
pub port Device {
  identify() -> found(Identity) | unplugged

  // Returns as much of the description from `offset` on as suits the device. It's empty at the end.
  read_description(offset: Size) -> chunk(List<u8>) | unplugged

  // Takes the oldest waiting report, copies as much of it as fits, and returns its full size.
  read_report(edit buffer: [u8]) -> received(Size) | idle | unplugged
}
