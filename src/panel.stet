// Runs the calculators side by side. Each has one question open at a time, so that a fault is
// charged to the right one.
import children { Children }
import exec
import io
import system
import tasks
import ./faults { FaultLog, Incident }
import ./protocol { Question }
import ./turn { Turn }
import ./verdict { Fault, Reply }

// How long a calculator has to exit once its input is closed, before it's killed.
const closing_time = 1s

const max_error_bytes = 2000

pub data Calculator { name: Text, command: List<Text> }

pub data CannotStart { calculator: Text, reason: Text }

// The task was canceled, as by Ctrl-C. `replies` are those that had come in the unfinished turn.
pub data Interrupted { replies: List<Reply> }

type Seat {
  calculator: Calculator,
  is_running: Bool = false,
  turn: Turn = Turn.closing(0),
  errors: List<u8> = [],
}

// A process's key is the position of its seat.
pub type Panel {
  seats: List<Seat>,
  processes: Children<Int>,
  timeout: Duration,
  turn_number: Int = 0,
  pub readonly faults: FaultLog = FaultLog.new(),
}

pub fn Panel.start(calculators: [Calculator], timeout: Duration) -> Panel {
  var panel = Panel {
    seats: calculators.map(calculator => Seat { calculator }),
    processes: Children<Int>.new(max_queued_bytes: system.no_limit),
    timeout,
  }

  for at, calculator in calculators {
    started = launch(calculator)
    match started {
      :started(_) => {}
      :not_runnable => fail CannotStart {
        calculator: calculator.name,
        reason: "it isn't a program",
      }
      :failed(cause) => fail CannotStart { calculator: calculator.name, reason: "{cause}" }
    }

    panel.seat(at, started)
  }

  panel
}

fn launch(calculator: Calculator) -> exec.StartResult {
  // In a tree, stopping a wrapper script also stops the calculator that it started.
  options = exec.Start { input: :pipe, output: :pipe, error: :pipe, group: :tree(0s) }
  exec.start(exec.any_program(calculator.command[0], calculator.command[1..]), options)
}

fn Panel.seat(edit self, at: Int, take started: exec.StartResult) {
  if not @processes.add(at, started) { panic("a seat is only filled once its process has ended") }
  @seats[at].is_running = true
}

// Returns each calculator's reply, in order. One that fails is stopped, and is restarted for the
// next question.
pub fn Panel.ask(edit self, question: Question) -> List<Reply> {
  @turn_number += 1
  line = question.line(@turn_number)
  for at in 0..@seats.size {
    if not @seats[at].is_running { @seat(at, launch(@seats[at].calculator)) }
    @begin_turn(at, Turn.answering(@turn_number), @timeout)

    // A calculator that has closed its input soon exits or times out, which is its fault.
    _ = @processes.send(at, line)
  }

  @finish_turns(question)
  @seats.map(seat => seat.turn.reply else panic("a turn with a question ends in a reply"))
}

// Asks calculators that have just been started, so that no earlier question can affect the replies.
pub fn Panel.ask_afresh(edit self, question: Question) -> List<Reply> {
  _ = @close()
  @ask(question)
}

// Ends every calculator by closing its input, and hears it out, so that a late answer is noticed.
// Returns the faults that this brought to light. The next question starts them all afresh.
pub fn Panel.close(edit self) -> List<Reply> {
  @turn_number += 1
  for at in 0..@seats.size {
    @begin_turn(at, Turn.closing(@turn_number), closing_time)
    @processes.close(at)
  }

  @finish_turns(none)
  @replies_so_far()
}

fn Panel.replies_so_far(self) -> List<Reply> { @seats.filter_map(seat => seat.turn.reply) }

// Records a fault that only shows when a calculator's replies are compared with each other.
pub fn Panel.charge(edit self, at: Int, question: Question, fault: Fault) {
  @record(Incident { calculator: @seats[at].calculator.name, fault, question })
}

fn Panel.begin_turn(edit self, at: Int, take next: Turn, time_limit: Duration) {
  @seats[at].turn = next
  @seats[at].errors.clear()
  @processes.set_time_limit(at, time_limit)
}

// Waits until every calculator has answered or has ended, so that none of a failed process's
// events can be taken for its successor's.
fn Panel.finish_turns(edit self, question: Question?) {
  while @seats.any(seat => seat.is_running and seat.turn.reply is not some(:answered(_))) {
    @processes.wait()
    if tasks.is_canceled() {
      @record_faults(question)
      fail Interrupted { replies: @replies_so_far() }
    }

    while @processes.next() is some(event) { @handle(event) }
  }

  @record_faults(question)
}

fn Panel.record_faults(edit self, question: Question?) {
  for incident in @seats.filter_map(seat => seat.incident(question)) { @record(incident) }
}

fn Seat.incident(self, question: Question?) -> Incident? {
  some(:failed(fault)) = @turn.reply else return none
  Incident { calculator: @calculator.name, fault, question, errors: @errors.utf8_lossy() }
}

// The report only comes at the end, which is a long wait if a calculator times out at every case.
fn Panel.record(edit self, incident: Incident) {
  if @faults.add(incident) {
    place: Text = if incident.question is some(question) {
      "at {question}"
    } else {
      "after its input was closed"
    }

    io.print_error("referee: {incident.calculator} {incident.fault.kind.description} {place}")
  }
}

fn Panel.handle(edit self, event: children.Event<Int>) {
  match event {
    :output(at, bytes) => {
      @seats[at].turn.hear(bytes)
      match @seats[at].turn.reply {
        some(:answered(_)) => @processes.set_time_limit(at, forever)
        some(:failed(_)) => @processes.stop(at)
        none => {}
      }
    }
    :error(at, bytes) => {
      edit errors = @seats[at].errors
      errors.extend(bytes)
      if errors.size > max_error_bytes { errors.remove_range(0, errors.size - max_error_bytes) }
    }
    :exited(at, result) => {
      @seats[at].turn.end(result.status)
      @seats[at].is_running = false
    }
    :writable(_) => {}
  }
}
