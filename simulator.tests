type Action = send(List<u8>) | read_into(u8)

test "reports come out whole and in order, however sending and reading are mixed" (
  actions: List<Action>,
) {
  var simulated = SimulatedDevice(Identity { vendor: 0, model: 0, revision: 0 }, [])
  var waiting = Deque<List<u8>>()
  for action in actions {
    match action {
      :send(report) => {
        simulated.send(report)
        waiting.push_back(report)
      }
      :read_into(room) => {
        var buffer = List.filled(room, u8(0xee))
        answer = with Device = edit simulated { Device.read_report(edit buffer) }
        report = waiting.pop_front() else {
          expect answer is :idle
          continue
        }

        expect answer is :received(size) and size == report.size
        expect buffer == (report + List.filled(room, u8(0xee)))[..room]
      }
    }
  }
}

test "a report of any size comes out whole" {
  report = List.filled_by(each(0..=2 * front_capacity), i => u8(i + 1))
  var simulated = SimulatedDevice(Identity { vendor: 0, model: 0, revision: 0 }, [])
  var buffer = List.filled(report.size, u8(0))
  simulated.send(report)
  answer = with Device = edit simulated { Device.read_report(edit buffer) }
  expect answer is :received(size) and size == report.size and buffer == report
}
