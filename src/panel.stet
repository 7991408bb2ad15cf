// Runs the calculators side by side. Each has one question open at a time, so that a fault is
// charged to the right one.
import children { Children }
import exec
import io
import system
import tasks
import ./comparison { Absence, Fault, Reply }
import ./duos { Duo }
import ./faults { FaultLog, Incident }
import ./protocol { Question }
import ./standing { Standings }
import ./turn { Turn }

// How long a calculator has to exit once its input is closed, before it's killed.
const closing_time = 1s

// A calculator's time is counted in waits of at most this long. See `Panel.wait_briefly`.
const tick = 100ms

const max_error_bytes = 2000

pub data Calculator { name: Text, command: List<Text> }

pub data CannotStart { calculator: Text, reason: Text }

// Why a question is asked. A step of a shrinking only needs the replies of its two calculators.
pub type Purpose = case | shrinking(Duo) | rerun

// The task was canceled, as by Ctrl-C.
pub data Interrupted {}

// Ctrl-C is noticed while waiting for a calculator, so work that may never wait has to call this.
pub fn notice_interrupt() {
  if not tasks.yield_now() { fail Interrupted {} }
}

data Request { question: Question, purpose: Purpose }

type Seat {
  calculator: Calculator,
  is_running: Bool = false,
  turn: Turn? = none,        // none before its first, and while it sits out after being stopped
  request: Request? = none,  // what its turn is about
  errors: List<u8> = [],     // the end of its standard error, since it was last started
}

// A process's key is the position of its seat.
pub type Panel {
  seats: List<Seat>,
  processes: Children<Int>,
  timeout: Duration,
  pub readonly turn_number: Size = 0,
  pub readonly faults: FaultLog = FaultLog.new(),
  pub readonly standings: Standings,
  // The numbers of the questions that got a second answer or a fault after their replies were
  // taken.
  pub readonly spoiled_later: Set<Int> = Set(),
}
  claim every method { @seats.size == old @seats.size }

// How many calculators there are.
pub spec fn Panel.size(self) -> Int { @seats.size }

spec fn Panel.is_stopped(self) -> Bool {
  every seat in @seats { not seat.is_running }
}

pub fn Panel.start(calculators: [Calculator], timeout: Duration) -> Panel {
  claim if succeeds { result.size() == calculators.size }

  var panel = Panel {
    seats: calculators.map(calculator => Seat { calculator }),
    processes: Children<Int>.new(max_queued_bytes: system.no_limit),
    timeout,
    standings: Standings.new(calculators.map(calculator => calculator.name)),
  }

  for at, calculator in calculators {
    started = launch(calculator)
    match started {
      :started(_) => {}
      :not_runnable => fail CannotStart {
        calculator: calculator.name,
        reason: "it isn't a program",
      }
      :failed(cause) => fail CannotStart { calculator: calculator.name, reason: "{cause}" }
    }

    panel.seat(at, started)
  }

  panel
}

fn launch(calculator: Calculator) -> exec.StartResult {
  // In a tree, stopping a wrapper script also stops the calculator that it started.
  options = exec.Start { input: :pipe, output: :pipe, error: :pipe, group: :tree(0s) }
  exec.start(exec.any_program(calculator.command[0], calculator.command[1..]), options)
}

fn Panel.seat(edit self, at: Int, take started: exec.StartResult) {
  if not @processes.add(at, started) { panic("a seat is only filled once its process has ended") }
  @seats[at].is_running = true
  @seats[at].errors.clear()
}

// Returns each calculator's reply, in order. One that fails is stopped, and is restarted for the
// next question that it's asked.
pub fn Panel.ask(edit self, question: Question, purpose: Purpose) -> List<Reply> {
  claim if succeeds { result.size == @size() }

  claim if succeeds {
    every at, reply in result {
      (reply is :unasked(_)) == not (old self).will_ask(at, question, purpose)
    }
  }

  // Those that are asked are running, and none has a reply left from an earlier turn.
  claim before Panel.finish_turns(panel, _) {
    every at, seat in panel.seats {
      if (old self).will_ask(at, question, purpose) { seat.is_running and seat.turn?.reply is none }
    }
  }

  claim before Children<Int>.send(_, at, bytes) {
    (old self).will_ask(at, question, purpose)
      and bytes == question.line(old @turn_number + 1).bytes
  }

  claim launch.calls.size == range_list(0, old @seats.size)
    .count(at => (old self).will_ask(at, question, purpose) and not (old @seats)[at].is_running)

  // A fault is charged to the calculator that had it, whose process has ended.
  claim if succeeds {
    every at, reply in result {
      (reply is :unasked(_) or @seats[at].turn?.reply == reply)
        and if reply is :failed(fault) {
          not @seats[at].is_running
            and @faults.lists(@seats[at].calculator.name, fault.kind, question.convention)
        }
    }
  }

  @turn_number += 1
  line = question.line(@turn_number)
  absences = List.filled_by(@seats.size, at => @absence(at, question, purpose))
  for at in 0..@seats.size {
    invariant every other, seat in @seats {
      if other >= at {
        seat.is_running == (old @seats)[other].is_running
      } else if absences[other] is none {
        seat.request == Request { question, purpose }
      }
    }

    invariant launch.calls.size == range_list(0, at)
      .count(it => (old self).will_ask(it, question, purpose) and not (old @seats)[it].is_running)

    if absences[at] is not none {
      @seats[at].sit_out()
      continue
    }

    if not @seats[at].is_running { @seat(at, launch(@seats[at].calculator)) }
    @seats[at].begin_turn(Turn.answering(@turn_number), Request { question, purpose })

    // A calculator that has closed its input soon exits or times out, which is its fault.
    _ = @processes.send(at, line)
  }

  @finish_turns(@timeout)
  if absences.all(absence => absence is not none) { notice_interrupt() }

  List.filled_by(@seats.size, at => {
    if absences[at] is some(absence) { return Reply.unasked(absence) }
    @seats[at].turn?.reply else panic("a turn with a question ends in a reply")
  })
}

// Returns why a calculator is left out of a question, or none if it's to be asked.
fn Panel.absence(self, at: Int, question: Question, purpose: Purpose) -> Absence? {
  if @standings.is_given_up(at, question.convention) { return :given_up }

  // One that has had a fault might otherwise be restarted at every step of the shrinking for two
  // others.
  is_spared = purpose is :shrinking(duo)
    and not duo.has(at)
    and @faults.has_any(@seats[at].calculator.name, question.convention)
  if is_spared { :spared } else { none }
}

spec fn Panel.will_ask(self, at: Int, question: Question, purpose: Purpose) -> Bool {
  @absence(at, question, purpose) is none
}

// A calculator that's still running stays in its last turn, so that an exit or a late word is
// charged to the last question that it was asked. One that has stopped has been charged already.
fn Seat.sit_out(edit self) {
  if @is_running { return }
  @turn = none
  @request = none
}

// Asks calculators that have just been started, so that no earlier question can affect the replies.
pub fn Panel.ask_afresh(edit self, question: Question) -> List<Reply> {
  claim before Panel.ask(panel, asked, _) { panel.is_stopped() and asked == question }
  claim if succeeds { last Panel.ask returned replies and replies == result }

  _ = @close()
  @ask(question, :rerun)
}

// Ends every calculator by closing its input, and hears it out, so that a late answer is noticed.
// Returns the faults that this brought to light. The next question starts them all afresh.
pub fn Panel.close(edit self) -> List<Reply> {
  claim if succeeds { @is_stopped() }
  claim every seat in @seats { seat.request is none and seat.is_charged(@faults) }
  claim if succeeds { result.is_empty() or not @faults.is_empty() }

  @turn_number += 1
  for at in 0..@seats.size {
    @seats[at].begin_turn(Turn.closing(@turn_number), none)
    @processes.close(at)
  }

  @finish_turns(closing_time)
  @seats.filter_map(seat => seat.turn?.reply)
}

// Records a fault that only shows when a calculator's replies are compared with each other.
pub fn Panel.charge(edit self, at: Int, question: Question, fault: Fault) {
  @record(Incident { calculator: @seats[at].calculator.name, fault, question })
}

fn Seat.begin_turn(edit self, take next: Turn, take request: Request?) {
  @turn = next
  @request = request
}

fn Seat.current_turn(self) -> edit Turn {
  @turn else panic("a running calculator has a turn whenever the panel listens to it")
}

// Waits until every calculator has answered or has ended, so that none of a failed process's
// events can be taken for its successor's.
fn Panel.finish_turns(edit self, time_limit: Duration) {
  claim every at, seat in @seats { seat.turn?.is_closing == (old @seats)[at].turn?.is_closing }
  claim every at, seat in @seats { seat.request == (old @seats)[at].request }
  claim if succeeds {
    every seat in @seats {
      not seat.is_running or seat.turn?.reply is some(:answered(_))
    }
  }

  claim every seat in @seats { seat.is_charged(@faults) }

  var time_left = time_limit
  while @seats.any(seat => seat.is_awaited()) {
    time_left -= @wait_briefly(time_left)
    if tasks.is_canceled() {
      @record_turns()
      fail Interrupted {}
    }

    while @processes.next() is some(event) { @handle(event) }
    if time_left <= 0s {
      @time_out()
      time_left = forever  // They're being killed.
    }
  }

  @record_turns()
}

fn Seat.is_awaited(self) -> Bool { @is_running and @turn?.reply is not some(:answered(_)) }

// Waits for an event, and returns the time to charge to the calculators. A wait that far overruns
// means that the referee was suspended, as by Ctrl-Z, and a plain deadline would blame them for it.
fn Panel.wait_briefly(edit self, time_left: Duration) -> Duration {
  began = Clock.monotonic()
  tasks.limit_waits(min(time_left, tick), () => @processes.wait())
  min(Clock.monotonic() - began, tick * 2)
}

// The turn ends first, so that an answer can't slip in from a process that's being killed.
fn Panel.time_out(edit self) {
  for at in 0..@seats.size {
    if @seats[at].is_awaited() {
      @seats[at].current_turn().end(:timed_out)
      @processes.set_time_limit(at, 0s)
    }
  }
}

fn Panel.record_turns(edit self) {
  claim every seat in @seats { seat.is_charged(@faults) }

  for at in 0..@seats.size {
    if @seats[at].incident() is some(incident) { @record(incident) }
    @score_turn(at)
  }
}

// Notes the earlier questions that a turn has spoiled, and how it counts toward giving up.
fn Panel.score_turn(edit self, at: Int) {
  ended = @seats[at].turn else return
  @spoiled_later.extend(ended.answered_again)
  reply = ended.reply else return
  if ended.number < @turn_number {
    if reply is :failed(_) { @spoiled_later.add(ended.number) }
  } else if @seats[at].request is some(Request { question, purpose: :case }) {
    @standings.note(at, question.convention, reply)
  }
}

// If its turn ended in a fault, the log has that under its name.
spec fn Seat.is_charged(self, faults: FaultLog) -> Bool {
  if @turn?.reply is some(:failed(fault)) {
    faults.lists(@calculator.name, fault.kind, @request?.question.convention)
  } else {
    true
  }
}

fn Seat.incident(self) -> Incident? {
  some(:failed(fault)) = @turn?.reply else return none
  Incident {
    calculator: @calculator.name,
    fault,
    question: @request?.question,
    errors: @errors.utf8_lossy(),
  }
}

// The report only comes at the end, which is a long wait if a calculator times out at every case.
fn Panel.record(edit self, incident: Incident) {
  if @faults.add(incident) {
    place: Text = if incident.question is some(question) {
      "at {question}"
    } else {
      "after its input was closed"
    }

    io.print_error("referee: {incident.calculator} {incident.fault.kind.description} {place}")
  }
}

fn Panel.handle(edit self, event: children.Event<Int>) {
  // An exit while a question is open is a fault, and so is output after an answer.
  claim if event is :exited(at, _) and @seats[at].turn?.is_closing != true {
    @seats[at].turn?.reply is some(:failed(_))
  }

  claim if event is :output(at, bytes)
      and bytes.size > 0
      and (old @seats)[at].turn?.reply is not none {
    @seats[at].turn?.reply is some(:failed(_))
  }

  // Only its own exit stops a calculator from counting as running.
  claim every at, seat in @seats {
    seat.is_running
      == ((old @seats)[at].is_running and not (event is :exited(ended, _) and ended == at))
  }

  match event {
    :output(at, bytes) => {
      @seats[at].current_turn().hear(bytes)
      if @seats[at].turn?.reply is some(:failed(_)) { @processes.stop(at) }
    }
    :error(at, bytes) => {
      edit errors = @seats[at].errors
      errors.extend(bytes)
      if errors.size > max_error_bytes { errors.remove_range(0, errors.size - max_error_bytes) }
    }
    :exited(at, result) => {
      @seats[at].current_turn().end(result.status)
      @seats[at].is_running = false
    }
    :writable(_) => {}
  }
}
