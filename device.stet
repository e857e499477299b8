// What the driver asks of a device.

pub module

pub data Identity { vendor: u16, model: u16, revision: u16 }

Identity is Shown {
  fn text(self) -> Text { "{@vendor.hex(4)}:{@model.hex(4)} revision {@revision}" }
}
