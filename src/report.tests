import ./samples { bench, joint, site_with }

// The wedge slides on its floor, so its safety factor is tan(friction) / tan 45°.
fn report_with_friction(friction: F64) -> Text {
  wedges(site_with([joint(45.0, 185.0, friction), joint(75.0, 120.0)], bench(80.0, 180.0)), false)
}

test "a safety factor is rounded down, and agrees with its verdict" {
  expect report_with_friction(44.99).contains("slides on 45/185")
  expect report_with_friction(44.99).contains("0.99  FAILS")
  expect report_with_friction(45.0).contains("1.00  below target")
  expect report_with_friction(56.3).contains("1.49  below target")
  expect report_with_friction(56.31).contains("1.50  ok")
}

expect bearing_text(359.7) == "000" and bearing_text(7.2) == "007"
