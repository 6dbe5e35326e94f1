// The command line, which says what's wrong with the simulated bicycle and how to test it.
import cli
import ./bike/bike { Setup }
import ./bike/cable { Rail, Short }
import ./bike/node { Defect, DriftPercent, RatePercent }
import ./parts { Part }
import ./timing

type Rounds = Int where it >= 1, "must be at least 1"

// A wire that takes much longer to rise can't be told from one that's shorted to ground.
type RiseMicros = Int where 1 <= it <= 1000, "must be from 1 to 1000"

// Polls a simulated electric bicycle's parts over one wire, and says what's wrong and why.
// The bicycle is sound unless options plant faults in it, which the tester isn't told about.
// A PART is battery, motor, pedals, display or light, which is their order along the cable.
pub data Options {
  log: Bool,                          // print every poll
  rounds: Rounds = 8,                 // poll each part this many times
  seed: Int = 1,                      // choose the bicycle's clocks and luck
  short: Rail?,                       // short the wire to a rail
  chafe: Rail?,                       // let the wire touch a rail now and then
  rise: RiseMicros = 2,               // make the wire take this long to rise
  cut: Part?,                         // cut the cable just before a part
  dead: List<Part>,                   // a part never answers
  flaky: List<Part>,                  // a part misses about half of its polls
  garble: List<Part>,                 // a part sends a wrong bit in each reply
  twin: List<Part>,                   // a second part has the same address
  rate: List<(Part, RatePercent)>,    // a part answers faster, by -50 to 100 percent
  drift: List<(Part, DriftPercent)>,  // a part speeds up within a reply, by -20 to 20 percent
} where short is none or chafe is none, "--short and --chafe can't be used together"

pub Options is cli.Cli {
  short as "--short RAIL",
  chafe as "--chafe RAIL",
  rise as "--rise MICROSECONDS",
  cut as "--cut PART",
  dead as "--dead PART",
  flaky as "--flaky PART",
  garble as "--garble PART",
  twin as "--twin PART",
  rate as "--rate PART=PERCENT",
  drift as "--drift PART=PERCENT"
}

pub fn Options.setup(self) -> Setup {
  Setup {
    seed: @seed,
    rise: @rise * timing.microsecond,
    short: @short.map(rail => Short.solid(rail)) else @chafe.map(rail => Short.chafed(rail)),
    cut_before: @cut,
    twins: @twin,
    defects: @defects(),
  }
}

fn Options.defects(self) -> List<(Part, Defect)> {
  var defects = List<(Part, Defect)>()
  for part in @dead { defects.push((part, :dead)) }
  for part in @flaky { defects.push((part, :flaky)) }
  for part in @garble { defects.push((part, :garbled)) }
  for (part, percent) in @rate { defects.push((part, :rate(percent))) }
  for (part, percent) in @drift { defects.push((part, :drift(percent))) }
  defects
}
