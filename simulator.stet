// A device in memory, which sends whatever it's told to.

pub module

import ./device { Device, Identity }

// Like a slow bus, it hands over its description a few bytes at a time.
const packet_size = 8

// The oldest waiting report is kept in place if it's no longer than this, so that a device which is
// polled in time never allocates.
const front_capacity = 40

type FrontSize = u8 where it <= front_capacity

pub type SimulatedDevice {
  identity: Identity,
  description: List<u8>,
  front: [u8; front_capacity] = [0; front_capacity],
  front_size: FrontSize? = none,
  waiting: Deque<List<u8>> = Deque(),  // These come after the one in front.
  is_unplugged: Bool = false,
}

pub fn SimulatedDevice.new(identity: Identity, take description: List<u8>) -> SimulatedDevice {
  SimulatedDevice { identity, description }
}

// Queues a report, which starts with its id.
pub inline fn SimulatedDevice.send(edit self, report: [u8]) {
  if @front_size is none and @waiting.is_empty() and report.size <= front_capacity {
    @front[..report.size].copy_from(report)
    @front_size = u8(report.size)
  } else {
    @waiting.push_back(report)
  }
}

// Reports that are still waiting are lost.
pub fn SimulatedDevice.unplug(edit self) { @is_unplugged = true }

pub SimulatedDevice is Device {
  fn identify(self) -> Device.identify {
    if @is_unplugged { :unplugged } else { :found(@identity) }
  }

  fn read_description(self, offset: Size) -> Device.read_description {
    if @is_unplugged { return :unplugged }
    rest = @description.slice(offset, @description.size)
      else panic("the driver read past the end of the description")
    :chunk(rest.first_items(packet_size))
  }

  fn read_report(edit self, edit buffer: [u8]) -> Device.read_report {
    if @is_unplugged { return :unplugged }
    if @front_size.take() is some(size) { return deliver(@front[..size], edit buffer) }
    deliver(@waiting.pop_front() else return :idle, edit buffer)
  }
}

inline fn deliver(report: [u8], edit buffer: [u8]) -> Device.read_report {
  copied = report.first_items(buffer.size)
  buffer[..copied.size].copy_from(copied)
  :received(report.size)
}
