// In these tests the day opens at minute 0, and so closes at 480.

fn on_client(from: Minute, until: Minute) -> Wait { Wait { side: :client, from, until } }

test "only working hours count" {
  expect minutes_held([on_client(-900, 30)], :client, 0) == 30
  expect minutes_held([on_client(470, 2_000)], :client, 0) == 10
  expect minutes_held([on_client(-900, 0), on_client(480, 900)], :client, 0) == 0
}

test "waits that overlap count once, and waits that don't add up" {
  expect minutes_held([on_client(100, 200), on_client(0, 150)], :client, 0) == 200
  expect minutes_held([on_client(300, 450), on_client(0, 100)], :client, 0) == 250
}

test "a wait that ends before it begins, as when the server's clock is set back, is nothing" {
  expect minutes_held([on_client(300, 100)], :client, 0) == 0
}

test "exactly half a day isn't most of it" {
  expect not is_most_of_day(240) and is_most_of_day(241)
  expect tipping_minute([on_client(240, 900)], :client, 0) is none
  expect tipping_minute([on_client(-60, 900)], :client, 0) == 240
}

test "handing a request back for a few minutes only puts off the tipping point by that long" {
  expect tipping_minute([on_client(0, 239), on_client(249, 900)], :client, 0) == 250
}
