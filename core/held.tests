// Has one kind of report say that exactly these buttons are down.
fn Held.say(edit self, report: Size, buttons: [Button]) -> List<Event> {
  var down = ButtonSet(), events = List<Event>()
  for button in buttons { down.add(ButtonWord(button, 1)) }
  if @update(report, down, event => events.push(event)) {
    for button in buttons { @press(ButtonWord(button, 1), event => events.push(event)) }
  }

  events
}

test "a button that two reports hold is pressed by the first and released by the last" {
  mute = Button { page: :headset, code: 200 }
  var held = Held(2)
  expect held.say(0, [mute]) == [:pressed(mute)]
  expect held.say(1, [mute]) == []
  expect held.say(0, []) == []
  expect held.has(mute)
  expect held.say(1, []) == [:released(mute)]
  expect not held.has(mute)
}

test "every button that there is can be held, and is released once" {
  buttons = Page.all.flat_map(page => List.filled_by(256, code => Button { page, code: u8(code) }))
  var held = Held(2), events = List<Event>()
  expect held.say(0, buttons) == buttons.map(button => Event.pressed(button))
  expect held.say(1, buttons) == []

  for _ in 0..2 { held.release_all(event => events.push(event)) }
  expect events == buttons.map(button => Event.released(button))
}
