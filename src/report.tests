import ./fixtures { run_with, sound_echo }
import ./frame { Message }
import ./listener { Answer, Reply }
import ./reader { indexes_in }
import ./tester { Poll }

expect citation([3]) == "#4"
expect citation([0, 1, 2, 3, 4, 5, 6, 7]) == "#1, #2, #3, #4, #5, #6, #7, #8"
expect citation([0, 3, 8, 13, 18, 23, 28, 33, 38, 43, 44]) == "#1, #4, #9, ..., #44, #45"

type Small = Int where 1 <= it <= 12

test "a citation names exactly the cited polls" (stretches: List<(Small, Small)>) {
  var cited: List<Int> = [0]
  for (count, step) in stretches {
    for _ in 0..count { cited.push(cited[cited.size - 1] + step) }
  }

  expect indexes_in(citation(cited)) == cited
}

fn poll_of(part: Part, reply: Reply) -> Poll { Poll { part, echo: sound_echo, reply } }

// The report on findings that each cite the same three polls.
fn report_of(causes: [Cause]) -> Text {
  findings = causes.map(cause => Finding { cause, cited: [0, 1, 2] })
  lines([run_with(List.filled(3, poll_of(:motor, :silence)))], none, findings).join("\n")
}

test "each cause has its own advice" {
  (cause, words): (Cause, Str) = each(
    (:wire(:short_to_ground), "pinched cable"),
    (:wire(:short_to_supply), "bent pin"),
    (:wire(:passing_short), "chafing"),
    (:wire(:slow_edges), "corrosion"),
    (:cut_before(:battery), "the tester's plug"),
    (:cut_before(:pedals), "just before that part"),
    (:part(:light, :silent), "last on the cable"),
    (:part(:motor, :silent), "its plug and its power"),
    (:part(:motor, :wrong_rate), "calibration"),
    (:part(:motor, :collision), "the same address"),
    (:part(:motor, :wrong_bits), "firmware"),
    (:withheld, "No part is blamed. Mend the wire"),
  )
  expect report_of([cause]).contains(words)
}

test "a part is only to be replaced for a fault of its own" (cause: Cause) {
  if cause is not :part(_, _) {
    expect not report_of([cause]).lower_ascii().contains("replace")
  }
}

test "the cable is to be mended before any part, and what isn't judged comes last" {
  report = report_of([:withheld, :part(:battery, :wrong_bits), :cut_before(:display)])
  expect report.find_bytes("probably cut") is some(cable)
    and report.find_bytes("wrong bits") is some(part)
    and report.find_bytes("NOT JUDGED") is some(withheld)
    and cable < part < withheld
}

test "even one withheld poll asks for the wire to be mended" {
  run = run_with([poll_of(:motor, :silence)])
  report = lines([run], none, [Finding { cause: :withheld, cited: [0] }])
  expect report.has("  No part is blamed. Mend the wire, then test again.")
}

test "a part's summary spans its own rates, wrong ones included" {
  message = Message { address: 2, serial: 0, reading: 0 }
  polls = [
    poll_of(:motor, :good(Answer { message, first_rate: 20_000, last_rate: 19_000 })),
    poll_of(:light, :good(Answer { message, first_rate: 18_000, last_rate: 18_000 })),
    poll_of(:motor, :wrong_rate(Answer { message, first_rate: 24_000, last_rate: 21_000 })),
    poll_of(:motor, :silence),
  ]
  expect part_summary(:motor, run_with(polls))
    == "motor    1 of 3 replies good, 19,000 to 24,000 bit/s"
}
