// A report that misses its quick plan is still decoded rightly, so only these tests would notice.

import ../describe { Overflow, buttons, distance, group, keys, padding, position, report }
import ./compiler

fn plan_for(size: u8, fields: [List<u8>], overflow: Overflow? = none) -> Plan {
  compiled = compiler.compile(group(:pointer, [report(1, size, fields, overflow)]))
  expect compiled.problems == []
  Plan(compiled.layouts[0])
}

test "mice have a quick plan" {
  width = u8(each(8, 12, 16))
  wheels = distance(:wheel, 8, is_reversed: true) + distance(:pan, 8)
  fields = [buttons(1, 5), padding(3), distance(:x, width), distance(:y, width), wheels]
  expect plan_for(3 + width / 4, fields) is :pointer(_)
}

test "pedals and headsets have a quick plan" {
  pedals = position(:throttle, 16) + position(:brake, 16) + position(:clutch, 16, is_signed: true)
  expect plan_for(7, [buttons(1, 8, is_active_low: true), pedals]) is :panel(_)
  expect plan_for(2, [buttons(24, 39)]) is :panel(_)
}

test "keyboards with slots have a quick plan" {
  overflow = Overflow { offset: 16, width: 8, value: 1 }
  fields = [buttons(224, 231), padding(8), keys(u8(each(0, 4)), 255, slots: 6)]
  expect plan_for(8, fields, overflow) is :slots(_)
  expect plan_for(3, [keys(4, 99, slots: 3)]) is :slots(_)
}

test "keyboards with a bit for each key have a quick plan" {
  overflow = Overflow { offset: 111, width: 1, value: 1 }
  expect plan_for(14, [buttons(224, 231), buttons(4, 106), padding(1)], overflow) is :bitmap(_)
  expect plan_for(33, [buttons(224, 231), buttons(0, 255)]) is :bitmap(_)
  expect plan_for(32, [padding(64), buttons(1, 191), padding(1)]) is :bitmap(_)
}

test "other reports get the general plan" {
  expect plan_for(2, [distance(:x, 8), position(:y, 8)]) is :general(_)
  expect plan_for(1, [distance(:x, 8, is_signed: false)]) is :general(_)
  expect plan_for(9, [padding(57), distance(:x, 8), padding(7)]) is :general(_)
  expect plan_for(9, [keys(4, 99, slots: 9)]) is :general(_)
  expect plan_for(2, [keys(4, 99, slots: 1), buttons(224, 231)]) is :general(_)
  expect plan_for(48, [buttons(0, 255), buttons(0, 127)]) is :general(_)
  expect plan_for(1, [buttons(252, 255), buttons(0, 3)]) is :general(_)
}
