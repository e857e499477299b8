// Plugs in some faulty devices, prints what the driver makes of each, and pulls them out mid-press.

import inputs
import inputs/device { Device }
import inputs/events { Event }
import inputs/samples { Sample }
import inputs/simulator { SimulatedDevice }

fn print_event(event: Event) { Console.print("    {event}") }

// Each step is what the user does, and the report that the device sends for it.
fn try_out(sample: Sample, steps: [(Str, List<u8>)]) {
  var simulated = SimulatedDevice(sample.identity, sample.description)
  var driver = with Device = edit simulated { inputs.attach() }
  Console.print(driver.listing())

  for (action, report) in steps {
    Console.print("> {action}")
    simulated.send(report)
    outcome = with Device = edit simulated { driver.poll(print_event) }
    if outcome is some(unusual) and unusual is not :decoded { Console.print("    ({unusual})") }
  }

  Console.print("> unplug it")
  simulated.unplug()
  _ = with Device = edit simulated { driver.poll(print_event) }
  Console.print("")
}

fn main() {
  try_out(samples.mouse(2), [
    ("move left and scroll", [1, 0, 0xfd, 0x0f, 0, 1]),
    ("start a drag", [1, 1, 0, 0x50, 0, 0]),
    ("jiggle the cable", [1, 0, 0]),
  ])

  try_out(samples.keypad, [
    ("hold two keys", [1, 0, 89, 90, 0]),
    ("lean on the rest", [1, 0, 1, 1, 1]),
    ("lift all but one", [1, 0, 90, 0, 0]),
  ])

  try_out(samples.pedals, [("floor it", [1, 0b1100_0110, 0xff])])
  try_out(samples.headset, [("press the second button", [1, 2])])
  try_out(samples.trackball, [("roll diagonally", [1, 0, 7, 0, 7])])
}
