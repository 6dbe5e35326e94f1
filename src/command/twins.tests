// Telling a twin from a lone part that sends wrong bits.
import server/scenarios
import /src/main { checked_output, expect_report }

test "a lone part's rare reply out of step isn't taken for a twin" with scenarios {
  arguments = "--garble motor --drift motor=-20 --rounds 1000 --seed 350"
  expected = """
    wire     5000 of 5000 echoes good
    battery  1000 of 1000 replies good, 19,479 to 20,471 bit/s
    motor    0 of 1000 replies good
    pedals   1000 of 1000 replies good, 19,482 to 20,482 bit/s
    display  1000 of 1000 replies good, 19,465 to 20,496 bit/s
    light    1000 of 1000 replies good, 19,382 to 20,549 bit/s

    FAULT: replies from the motor keep time, but have wrong bits.
      Reload its firmware, or replace it.
      Evidence, from 1,000 polls: #2, #7, ..., #4997
        #2   motor    echo good, rise 2.0 us | GARBLED, bad checksum or framing
        #7   motor    echo good, rise 2.0 us | GARBLED, bad checksum or framing
        #12  motor    echo good, rise 2.0 us | GARBLED, bad checksum or framing
    """
  expect_report(arguments, expected, exit_code: 1)
}

test "five garbled replies take in one that's out of step" with scenarios {
  arguments = "--garble motor --drift motor=-20 --rounds 6 --seed 429"
  expected = """
    wire     30 of 30 echoes good
    battery  6 of 6 replies good, 19,767 to 20,170 bit/s
    motor    0 of 6 replies good
    pedals   6 of 6 replies good, 19,883 to 20,169 bit/s
    display  6 of 6 replies good, 19,873 to 20,460 bit/s
    light    6 of 6 replies good, 19,451 to 20,373 bit/s

    FAULT: replies from the motor keep time, but have wrong bits.
      Reload its firmware, or replace it.
      Evidence, from 6 polls: #2, #7, #12, #17, #22, #27
        #2   motor    echo good, rise 2.0 us | GARBLED, bad checksum or framing
        #7   motor    echo good, rise 2.0 us | GARBLED, bad checksum or framing
        #12  motor    echo good, rise 2.0 us | OUT OF STEP, a pulse of 3.29 bits at bit 61
    """
  expect_report(arguments, expected, exit_code: 1)
}

test "four garbled replies don't take in one that's out of step" with scenarios {
  arguments = "--garble motor --drift motor=-20 --rounds 5 --seed 429"
  expected = """
    wire     25 of 25 echoes good
    battery  5 of 5 replies good, 19,767 to 20,170 bit/s
    motor    0 of 5 replies good
    pedals   5 of 5 replies good, 19,883 to 20,169 bit/s
    display  5 of 5 replies good, 19,873 to 20,460 bit/s
    light    5 of 5 replies good, 19,451 to 20,313 bit/s

    FAULT: replies from the motor keep time, but have wrong bits.
      Reload its firmware, or replace it.
      Evidence, from 4 polls: #2, #7, #17, #22
        #2   motor    echo good, rise 2.0 us | GARBLED, bad checksum or framing
        #7   motor    echo good, rise 2.0 us | GARBLED, bad checksum or framing
        #17  motor    echo good, rise 2.0 us | GARBLED, bad checksum or framing

    SUSPECTED: two parts answer together at the address of the motor.
      That's too few polls to be sure. Test again with more --rounds.
      Evidence, from 1 poll: #12
        #12  motor    echo good, rise 2.0 us | OUT OF STEP, a pulse of 3.29 bits at bit 61
    """
  expect_report(arguments, expected, exit_code: 1)
}

test "a search weighs a part's garbled replies in its clean run alone" with scenarios {
  faults = "--garble motor --drift motor=-20 --seed 670 --chafe ground@light"
  (rounds, has_twin) = each((5, true), (6, false))
  output = checked_output("--locate --log --rounds {rounds} {faults}")
  expect output.contains("OUT OF STEP") and output.contains("answer together") == has_twin
}

test "--quick doesn't take a twin for wrong bits" with scenarios {
  arguments = "--quick --twin battery --seed 9258"
  expected = """
    wire     35 of 35 echoes good, stopped after 7 of 8 rounds
    battery  0 of 7 replies good
    motor    7 of 7 replies good, 19,517 to 20,429 bit/s
    pedals   7 of 7 replies good, 19,703 to 20,351 bit/s
    display  7 of 7 replies good, 19,598 to 20,321 bit/s
    light    7 of 7 replies good, 19,480 to 20,138 bit/s

    FAULT: two parts answer together at the address of the battery.
      Look for a spare or an add-on that was given the same address.
      Evidence, from 7 polls: #1, #6, #11, #16, #21, #26, #31
        #1   battery  echo good, rise 2.0 us | GARBLED, bad checksum or framing
        #6   battery  echo good, rise 2.0 us | GARBLED, bad checksum or framing
        #11  battery  echo good, rise 2.0 us | OUT OF STEP, a pulse of 0.07 bits at bit 1
    """
  expect_report(arguments, expected, exit_code: 1)
}

test "a twin can pass for wrong bits if a quick run has too few rounds to wait" with scenarios {
  arguments = "--quick --twin battery --seed 9258 --rounds 6"
  expected = """
    wire     30 of 30 echoes good
    battery  0 of 6 replies good
    motor    6 of 6 replies good, 19,517 to 20,429 bit/s
    pedals   6 of 6 replies good, 19,703 to 20,351 bit/s
    display  6 of 6 replies good, 19,598 to 20,321 bit/s
    light    6 of 6 replies good, 19,480 to 20,138 bit/s

    FAULT: replies from the battery keep time, but have wrong bits.
      Reload its firmware, or replace it.
      Evidence, from 3 polls: #1, #6, #21
        #1   battery  echo good, rise 2.0 us | GARBLED, bad checksum or framing
        #6   battery  echo good, rise 2.0 us | GARBLED, bad checksum or framing
        #21  battery  echo good, rise 2.0 us | GARBLED, bad checksum or framing

    FAULT: two parts answer together at the address of the battery.
      Look for a spare or an add-on that was given the same address.
      Evidence, from 3 polls: #11, #16, #26
        #11  battery  echo good, rise 2.0 us | OUT OF STEP, a pulse of 0.07 bits at bit 1
        #16  battery  echo good, rise 2.0 us | OUT OF STEP, a pulse of 0.85 bits at bit 1
        #26  battery  echo good, rise 2.0 us | OUT OF STEP, a pulse of 0.38 bits at bit 1
    """
  expect_report(arguments, expected, exit_code: 1)
}
