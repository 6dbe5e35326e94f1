import ./bike/bike { Bike, Setup }
import ./bike/cable { Rail }

fn echo_of(setup: Setup) -> Echo {
  with Wire = Bike(setup) {
    var echo = Echo()
    echo.send_probe(30)
    for _ in 0..4 { echo.send_pulse(1, 1) }
    echo.send_probe(1)
    echo
  }
}

test "a sound wire returns every edge" {
  echo = echo_of(Setup {})
  expect echo.verdict() == :good and echo.edges_heard == 12
  expect 1_960 <= echo.slowest_rise <= 2_000
}

test "a short pins the wire to its rail" {
  expect echo_of(Setup { short: :solid(:ground) }).verdict() == :stuck_low
  expect echo_of(Setup { short: :solid(:supply) }).verdict() == :stuck_high
}

test "a rise is timed, even if it's slow enough to swallow whole bits" {
  for micros in 1..=1000 {
    echo = echo_of(Setup { rise: micros * 1000, seed: micros })
    expect echo.verdict() == if micros <= 10 { :good } else { :slow }
    expect micros * 980 <= echo.slowest_rise <= micros * 1000
  }
}

test "a passing short is never taken for slow edges" {
  rail = each(Rail.all)
  var erratic = 0
  for seed in 0..2000 {
    verdict = echo_of(Setup { seed, short: :chafed(rail) }).verdict()
    expect verdict != :slow
    if verdict is :erratic { erratic += 1 }
  }

  expect erratic > 100
}
