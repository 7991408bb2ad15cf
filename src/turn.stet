// Follows one calculator through one question, and decides whether it kept to the protocol.
import exec
import ./comparison { Fault, FaultKind, Reply }
import ./protocol

// A calculator that writes without end mustn't use up the referee's memory.
const max_line_bytes = 1 << 20

// The most of a bad line that a fault quotes.
const max_quoted_bytes = 200

// In a closing turn, the calculator's input has ended, and it should exit without a word.
pub type Turn {
  pub readonly number: Int,
  pub readonly is_closing: Bool,
  unfinished_line: List<u8> = [],
  pub readonly reply: Reply? = none,
  // The numbers of the earlier questions that the calculator has answered in this turn.
  pub readonly answered_again: List<Int> = [],
}
  claim if @is_closing { @reply is not some(:answered(_)) }
  claim @reply is not some(:unasked(_))

pub fn Turn.answering(number: Int) -> Turn { Turn { number, is_closing: false } }

pub fn Turn.closing(number: Int) -> Turn { Turn { number, is_closing: true } }

// Takes the next piece of the calculator's output, which can end anywhere.
pub fn Turn.hear(edit self, bytes: [u8]) {
  // Nothing makes up for a fault, and anything after an answer is one.
  claim if (old @reply) is some(:failed(_)) { @reply == old @reply }
  claim if (old @reply) is not none and bytes.size > 0 { @reply is some(:failed(_)) }

  var rest = bytes
  while rest.size > 0 {
    if @reply is some(:answered(_)) { @reply = blame(:out_of_turn, rest) }

    (piece, after_line) = rest.cut('\n')
    if @unfinished_line.size <= max_line_bytes { @unfinished_line.extend(piece) }
    if @reply is none and @unfinished_line.size > max_line_bytes {
      @reply = blame(:unreadable, @unfinished_line)
    }

    rest = after_line else return
    if @reply is none { @reply = @read(@unfinished_line) }
    @end_line()
  }
}

// Lines are still followed after a fault, since each may spoil an earlier case.
fn Turn.end_line(edit self) {
  if protocol.number_of(@unfinished_line) is some(number) and number < @number {
    @answered_again.push(number)
  }

  @unfinished_line.clear()
}

fn Turn.read(self, line: [u8]) -> Reply {
  claim if result is :answered(_) { protocol.number_of(line) == @number and not @is_closing }

  number = protocol.number_of(line)
  if @is_closing or (number is not none and number != @number) { return blame(:out_of_turn, line) }
  if number is not none and protocol.parse_answer(line) is some(answer) { return :answered(answer) }
  blame(:unreadable, line)
}

// Notes that the calculator's process has ended. `:timed_out` means that the referee is ending it.
pub fn Turn.end(edit self, status: exec.ExitStatus) {
  // A calculator that ends in the middle of a run has failed, even if it answered first.
  claim if not @is_closing { @reply is some(:failed(_)) }

  if @reply is not some(:failed(_)) {
    if @is_closing and @unfinished_line.size > 0 {
      @reply = @read(@unfinished_line)
    } else if not (@is_closing and status is :exited(0) | :timed_out) {
      @reply = :failed(fault_of(status))
    }
  }

  @end_line()
}

fn fault_of(status: exec.ExitStatus) -> Fault {
  detail: Text = match status {
    :timed_out => return Fault { kind: :silent }
    :exited(code) => "exit code {code}"
    :killed(signal) => "killed by signal {signal}"
    :needs_terminal => "it needed the terminal"
    :too_large | :canceled => "it was stopped"
    :not_runnable => "it couldn't be restarted"
    :failed(cause) => "it couldn't be run: {cause}"
  }

  Fault { kind: :crashed, detail }
}

fn blame(kind: FaultKind, output: [u8]) -> Reply {
  (line, _) = output.first_items(max_quoted_bytes).cut('\n')
  :failed(Fault { kind, detail: "it wrote \"{line.trim_end().utf8_lossy()}\"" })
}
