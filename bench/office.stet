// Times the driver on a busy office's input. Its arguments are how many times to replay a million
// reports, which is 100 by default, and how many devices there are, which is 500.

import inputs { Driver }
import inputs/device { Device }
import inputs/events { Event }
import inputs/simulator { SimulatedDevice }
import ./load { Office }

// That's too many for the processor to learn their order.
const reports_per_round = 1_000_000
const reports_between_unplugs = 5000

// What an application might keep. The digest depends on every event, and on their order.
type Desktop { axes: [Int; 9] = [0; 9], held: Int = 0, digest: u64 = 0 }

fn Desktop.handle(edit self, event: Event) {
  match event {
    :pressed(button) => {
      @held += 1
      @mix(256 * Int(button.page) + button.code)
    }
    :released(button) => {
      @held -= 1
      @mix(1024 + 256 * Int(button.page) + button.code)
    }
    :moved_by(axis, distance) => {
      @axes[Int(axis)] += distance
      @mix(distance)
    }
    :moved_to(axis, position) => {
      @axes[Int(axis)] = position
      @mix(position)
    }
  }
}

fn Desktop.mix(edit self, number: Int) { @digest = @digest *% 31 +% u64.wrap(number) }

// Plays back a recording, to time `poll` without the simulator's queue. A report is waiting if
// `size` isn't 0.
type Bus { recording: List<u8>, at: Size = 0, size: Size = 0 }

Bus is Device {
  fn identify(self) -> Device.identify { :unplugged }
  fn read_description(self, _offset: Size) -> Device.read_description { :unplugged }

  fn read_report(edit self, edit buffer: [u8]) -> Device.read_report {
    if @size == 0 { return :idle }
    copied = min(@size, buffer.size)
    buffer[..copied].copy_from(@recording[@at..@at + copied])
    :received(replace(edit @size, 0))
  }
}

// Every other report is decoded directly. The rest are polled until there's none waiting, from the
// package's simulated devices or else from a Bus.
inline fn time_office(name: Str, office: Office, rounds: Int, is_simulated: Bool) {
  var bus = Bus { recording: office.bytes }
  start = Clock.monotonic()
  var devices = office.devices.map(number => {
    SimulatedDevice(office.models[number].identity, office.models[number].description)
  })

  var drivers = List.filled_by(devices.size, i => attach(edit devices[i], office))
  var desktop = Desktop {}
  for _ in 0..rounds {
    var at = 0, until_unplug = reports_between_unplugs
    for i, arrival in office.arrivals {
      report = office.bytes[at..at + arrival.size]
      edit driver = drivers[arrival.device]
      if i % 2 == 0 {
        _ = driver.decode(report, event => desktop.handle(event))
      } else if is_simulated {
        devices[arrival.device].send(report)
        with Device = edit devices[arrival.device] {
          while driver.poll(event => desktop.handle(event)) is not none {}
        }
      } else {
        (bus.at, bus.size) = (at, arrival.size)
        with Device = edit bus {
          while driver.poll(event => desktop.handle(event)) is not none {}
        }
      }

      at += arrival.size
      until_unplug -= 1
      if until_unplug == 0 {
        until_unplug = reports_between_unplugs
        driver.unplug(event => desktop.handle(event))
        driver = attach(edit devices[arrival.device], office)
      }
    }
  }

  elapsed = Clock.monotonic() - start
  Log.line("{name}: {rounds} million reports in {elapsed}")
  Console.print("{desktop.digest.hex(16)}, {desktop.held} held, axes at {desktop.axes}")
}

fn attach(edit simulated: SimulatedDevice, office: Office) -> Driver {
  with Device = edit simulated { inputs.attach(office.quirks) }
}

fn argument(at: Size, default: Size) -> Size {
  word = Env.args().get(at) else return default
  word.to_int() else panic("an argument isn't a number")
}

fn main() {
  rounds = argument(0, 100)
  office = Office(1, argument(1, 500), if rounds == 0 { 0 } else { reports_per_round })
  time_office("simulated devices", office, rounds, is_simulated: true)
  time_office("the caller's own bus", office, rounds, is_simulated: false)
}
