// Puts what the tester measured in a poll into words.
import ./decoder { Misfit }
import ./echo { Echo }
import ./listener { Answer }
import ./parts { Part }
import ./tester { Poll }
import ./timing

// People count polls from 1.
pub fn poll_name(index: Int) -> Text { "#{index + 1}" }

pub fn poll_line(index: Int, poll: Poll) -> Text {
  heading = "{poll_name(index).pad_end(4)} {poll.part.name.pad_end(7)}"
  "{heading}  {describe_echo(poll.echo)} | {describe_reply(poll)}"
}

fn micros(time: Int) -> Text { (F64(time) / F64(timing.microsecond)).to_fixed(1) }

fn describe_echo(heard: Echo) -> Text {
  edges = "{heard.edges_sent} edges sent, {heard.edges_heard} heard"
  rise = "rise {micros(heard.slowest_rise)} us"
  match heard.verdict() {
    :good => "echo good, {rise}"
    :slow => "echo SLOW, {rise}, {edges}"
    :stuck_low => "echo STUCK LOW, {edges}"
    :stuck_high => "echo STUCK HIGH, {edges}"
    :erratic if not heard.began_high => "echo ERRATIC, low at rest, {edges}"
    :erratic if heard.upsets > 0 => "echo ERRATIC, {edges}, {heard.upsets} stray or missed"
    :erratic => "echo ERRATIC, worst {rise}, {edges}"
  }
}

fn describe_reply(poll: Poll) -> Text {
  match poll.reply {
    :good(answer) => describe_answer(poll.part, answer)
    :wrong_rate(answer) => "WRONG RATE, {describe_answer(poll.part, answer)}"
    :out_of_step(misfit) => "OUT OF STEP, {describe_misfit(misfit)}"
    :garbled => "GARBLED, bad checksum or framing"
    :silence => "NO REPLY"
  }
}

fn describe_answer(part: Part, answer: Answer) -> Text {
  rates = "{answer.first_rate.with_commas()} -> {answer.last_rate.with_commas()} bit/s"
  "{rates}, serial {answer.message.serial}, {Int(answer.message.reading).with_commas()} {part.unit}"
}

fn describe_misfit(misfit: Misfit) -> Text {
  "a pulse of {misfit.bits().to_fixed(2)} bits at bit {misfit.position}"
}
