import test_tabs { role }
import ./helpers { open_booth }
import ./rules/booth { Booth }
import ./rules/receipt { ticket_before_change }
import ./rules/samples { gem, scene_of }

test "a view plays its clear colors in order, and then its mud" {
  scene = scene_of([
    gem(0, :ruby, 0.0, 820.0), gem(1, :green, 0.0, 180.0), gem(2, :opal, 0.0, 500.0),
    gem(13, :violet, 0.0, 500.0),
  ])

  expect tune(ticket_before_change(scene.sight(), :green, 0)) == [392.0, 1174.66, thud]
}

test "the sound stays off once it's been turned off" with test_tabs {
  tab = open_booth(Booth())
  expect tab.attribute(role(:button, "Sound"), "aria-pressed") == "true"
  tab.click("Sound")
  tab.reload()
  expect tab.attribute(role(:button, "Sound"), "aria-pressed") == "false"
}
