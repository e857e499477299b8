// A device in memory, which sends whatever it's told to.

pub module

import ./device { Device, Identity }

// Like a slow bus, it hands over its description a few bytes at a time.
const packet_size = 8

pub type SimulatedDevice {
  identity: Identity,
  description: List<u8>,
  waiting: Deque<List<u8>> = Deque(),
  is_unplugged: Bool = false,
}

pub fn SimulatedDevice.new(identity: Identity, take description: List<u8>) -> SimulatedDevice {
  SimulatedDevice { identity, description }
}

// Queues a report, which starts with its id.
pub fn SimulatedDevice.send(edit self, take report: List<u8>) { @waiting.push_back(report) }

// Reports that are still waiting are lost.
pub fn SimulatedDevice.unplug(edit self) { @is_unplugged = true }

pub SimulatedDevice is Device {
  fn identify(self) -> Device.identify {
    if @is_unplugged { :unplugged } else { :found(@identity) }
  }

  fn read_description(self, offset: Size) -> Device.read_description {
    if @is_unplugged { return :unplugged }
    rest = @description.slice(offset, @description.size)
      else panic("the driver read past the end of the description")
    :chunk(rest.first_items(packet_size))
  }

  fn read_report(edit self, edit buffer: [u8]) -> Device.read_report {
    if @is_unplugged { return :unplugged }
    report = @waiting.pop_front() else return :idle
    copied = report.first_items(buffer.size)
    buffer[..copied.size].copy_from(copied)
    :received(report.size)
  }
}
