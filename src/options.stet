// The command line, which says what's wrong with the simulated bicycle and how to test it.
import cli
import system
import ./bike/bike { Setup }
import ./bike/cable { Rail, Short }
import ./bike/node { Defect, DriftPercent, RatePercent }
import ./parts { Part }
import ./timing

// Every poll is kept to be cited, so the rounds set how much memory a run takes. A condition's
// message can't name a constant, so this line alone has the limit.
type Rounds = Int where it >= 1, "must be at least 1", it <= 200_000, "must be at most 200000"

// A wire that takes much longer to rise can't be told from one that's shorted to ground.
type RiseMicros = Int where 1 <= it <= 1000, "must be from 1 to 1000"

// Each part that can be unplugged, with the farthest one that's then left.
table Unpluggable | last_left: Part {
  motor           | :battery
  pedals          | :motor
  display         | :pedals
  light           | :display
}

// Polls a simulated electric bicycle's parts over one wire, and says what's wrong and why.
// The bicycle is sound unless options plant faults in it, which the tester isn't told about.
// A PART is battery, motor, pedals, display or light, which is their order along the cable.
// The cable has five stretches, each named for the part that it leads to. --short, --chafe and
// --rise may name theirs, as in --short ground@display. The default is the battery's.
// A cut lies at its stretch's far end, and a fault that's beyond it or unplugged has no effect.
// --unplug takes off a stretch, its part and everything beyond, and only the rest are polled.
// If an echo fails, --locate unplugs the last part and runs again, until a run has only good echoes
// or polls just the battery. It then names the stretch that has the nearest wire fault.
// With --quick, each run stops after the first round, from the third on, after which its own polls
// give a FAULT. But while they give one for a cut or for wrong bits, it doesn't stop before its
// 20th round. --rounds is the most rounds that it makes.
pub data Options {
  log: Bool,                          // print every poll
  rounds: Rounds = 8,                 // poll each part this many times
  quick: Bool,                        // stop polling once a fault is certain
  locate: Bool,                       // find a wire fault's stretch by unplugging the parts
  unplug: Unpluggable?,               // take off a part and everything beyond it
  seed: Int = 1,                      // choose the bicycle's clocks and luck
  short: Rail?,                       // short the wire to a rail
  chafe: Rail?,                       // let the wire touch a rail now and then
  rise: RiseMicros = 2,               // make the wire take this long to rise
  cut: Part?,                         // cut the cable just before a part
  dead: List<Part>,                   // a part never answers
  flaky: List<Part>,                  // a part misses about half of its polls
  garble: List<Part>,                 // a part sends a wrong bit in each reply
  twin: List<Part>,                   // a second part has the same address
  rate: List<(Part, RatePercent)>,    // a part answers faster, by -50 to 100 percent
  drift: List<(Part, DriftPercent)>,  // a part speeds up within a reply, by -20 to 20 percent
} where short is none or chafe is none, "--short and --chafe can't be used together"

pub Options is cli.Cli {
  unplug as "--unplug PART",
  short as "--short RAIL",
  chafe as "--chafe RAIL",
  rise as "--rise MICROSECONDS",
  cut as "--cut PART",
  dead as "--dead PART",
  flaky as "--flaky PART",
  garble as "--garble PART",
  twin as "--twin PART",
  rate as "--rate PART=PERCENT",
  drift as "--drift PART=PERCENT"
}

// Returns the options, and the bicycle that they describe.
pub fn parse(words: [Str]) -> (Options, Setup) {
  (plain_words, places) = split_places(words)
  chosen = cli.parse<Options>("bikebus", plain_words) catch e {
    fail with_own_reason(e, plain_words)
  }

  (chosen, chosen.setup(places))
}

// std/cli refuses some values in its own words, before any `where` of ours could give the reason.
fn with_own_reason(take refusal: cli.Error, words: [Str]) -> cli.Error {
  at = refusal.position else return refusal
  value = words[at].trim_prefix("{refusal.name}=")
  too_many_rounds(refusal.name, value) else battery_unplugged(refusal.name, value) else refusal
}

// std/cli would only call the number "out of range". It gets the refusal of the largest Int
// instead, which is the one that Rounds gives.
fn too_many_rounds(option: Str, value: Str) -> cli.Error? {
  if option != "--rounds" or not is_too_large_for_int(value) { return none }
  _ = cli.parse<Options>("bikebus", [option, "{Int.max_value()}"]) catch e { return e }
  panic("Rounds has an upper limit")
}

// std/cli would only list the other four parts.
fn battery_unplugged(option: Str, value: Str) -> cli.Error? {
  if option != "--unplug" or value != "battery" { return none }
  cli.invalid("bikebus", "--unplug: the battery can't be unplugged")
}

fn is_too_large_for_int(number: Str) -> Bool {
  digits = number.trim_prefix("+")
  not digits.is_empty() and digits.bytes.all(byte => byte.is_digit()) and digits.to_int() is none
}

// The farthest part that's plugged in.
pub fn Options.last_part(self) -> Part { @unplug?.last_left else :light }

// What follows the @ in an option's value, by the option's name.
type Places = Map<Text, Text?>

// std/cli has no form for VALUE@PLACE. With the places taken off, it can still check the values.
fn split_places(words: [Str]) -> (List<Str>, Places) {
  var plain_words = List<Str>(), places: Places = Map()
  for at, word in words {
    option = option_of(words, at)
    if option is "--short" | "--chafe" | "--rise" {
      (plain, place) = word.cut('@')
      plain_words.push(plain)
      places[option] = place
    } else {
      plain_words.push(word)
    }
  }

  (plain_words, places)
}

// The option whose value the word at `at` would hold. A value is either joined to its option, as in
// --rise=40, or is the word after it. std/cli takes no word that starts with -- as a value, so such
// a word can only be an option itself.
fn option_of(words: [Str], at: Int) -> Str {
  is_separate_value = at > 0 and not words[at].starts_with("--")
  if is_separate_value { return words[at - 1] }

  (name, _) = words[at].cut('=')
  name
}

fn stretch_of(option: Literal, places: Places) -> Part {
  some(some(name)) = places.get(option) else return :battery
  if Part.from_name(name) is some(stretch) { return stretch }

  choices = system.unquoted_line(Part.all.map(part => "{part.name}").join(", "))
  fail cli.invalid("bikebus", "{option}: the place has to be one of {choices}")
}

fn Options.setup(self, places: Places) -> Setup {
  Setup {
    seed: @seed,
    rise: @rise * timing.microsecond,
    rise_stretch: stretch_of("--rise", places),
    short: @short.map(rail => Short.solid(rail)) else @chafe.map(rail => Short.chafed(rail)),
    short_stretch: stretch_of(if @chafe is none { "--short" } else { "--chafe" }, places),
    cut_before: @cut,
    twins: @twin,
    defects: @defects(),
  }
}

fn Options.defects(self) -> List<(Part, Defect)> {
  var defects = List<(Part, Defect)>()
  for part in @dead { defects.push((part, :dead)) }
  for part in @flaky { defects.push((part, :flaky)) }
  for part in @garble { defects.push((part, :wrong_bits)) }
  for (part, percent) in @rate { defects.push((part, :rate(percent))) }
  for (part, percent) in @drift { defects.push((part, :drift(percent))) }
  defects
}
