// Runs a plan against the made-up services, on a simulated clock.
import ./knowledge { Assumptions }
import ./plan { Plan }
import ./progress { Progress, is_change_due, is_cleared, is_read_due }
import ./run { Ending, Exchange, Failure, Outcome, Run }
import ./world { Request, World }

// A call that has started and not ended, by its positions in the steps and in the exchanges.
type Flight { step: Size, exchange: Size, end_ms: Int }

fn lands_before(a: Flight, b: Flight) -> Bool { (a.end_ms, a.exchange) < (b.end_ms, b.exchange) }

type Simulation {
  plan: read Plan,
  world: World,
  progress: Progress,
  flights: Heap<Flight> = Heap(),
  exchanges: List<Exchange> = [],
  now_ms: Int = 0,
}

pub fn simulate(plan: Plan, world: World) -> Run { rehearse(plan, world, none).run }

// A run, and for each step, whether its conditions held. Under assumptions, its values mean
// nothing.
pub data Rehearsal { run: Run, is_reached: List<Bool> }

pub fn rehearse(plan: Plan, world: World, take assumed: Assumptions?) -> Rehearsal {
  var simulation = Simulation { plan, world, progress: Progress(plan, world.inputs(), assumed) }
  outcome = simulation.finish()
  simulation.cancel_flights(_ => true)
  is_reached = plan.steps.map(step => simulation.progress.knowledge.truth(step.guard) == true)
  run = Run { exchanges: simulation.exchanges, outcome, elapsed_ms: simulation.now_ms }
  Rehearsal { run, is_reached }
}

fn Simulation.finish(edit self) -> Outcome {
  loop {
    @cancel_wrong_guesses()
    match @progress.turn() {
      :respond => return @page()
      :report_failure(index) => {
        step = @plan.steps[index]
        return :failure(Failure { service: step.service, site: step.site })
      }
      :start_change(index) => @start(index)
      :wait => {}
    }

    @start_reads()
    @land_next_calls()
  }
}

fn Simulation.cancel_wrong_guesses(edit self) {
  claim @progress.runs_no_wrong_guess()

  wrong = @progress.cancel_wrong_guesses()
  if not wrong.is_empty() { @cancel_flights(flight => wrong.has(flight.step)) }
}

fn Simulation.cancel_flights(edit self, is_canceled: fn(Flight) -> Bool) {
  for flight in @flights.unordered() {
    if not is_canceled(flight) { continue }
    edit exchange = @exchanges[flight.exchange]
    exchange.ending = :canceled
    exchange.end_ms = @now_ms
  }

  @flights.retain(flight => not is_canceled(flight), lands_before)
}

fn Simulation.start_reads(edit self) {
  proved require no_change_is_due(@progress) and @progress.runs_no_wrong_guess()
  claim no_change_is_due(@progress) and no_read_is_due(@progress, @progress.states.size)
  claim @progress.runs_no_wrong_guess()

  for index in 0..@progress.states.size {
    // Starting a read can't make another call due, so one pass is enough.
    invariant no_change_is_due(@progress) and no_read_is_due(@progress, index)

    if @progress.may_start_read(index) { @start(index) }
  }
}

spec fn no_change_is_due(progress: Progress) -> Bool {
  every index in 0..progress.states.size { not is_change_due(progress, index) }
}

spec fn no_read_is_due(progress: Progress, end: Int) -> Bool {
  every index in 0..end { not is_read_due(progress, index) }
}

fn Simulation.page(self) -> Outcome {
  knowledge = @progress.knowledge
  exit = @plan.exits.first_where(exit => knowledge.truth(exit.guard) == true)
    else panic("a handler that's past all its calls reaches a return")
  :page(knowledge.get(exit.page) else panic("a page needs only calls that were reached"))
}

fn Simulation.start(edit self, index: Size) {
  proved require is_cleared(@progress, index) and @progress.states[index] is :not_started
  claim @progress.has_only_started(old @progress, index)

  step = @plan.steps[index]
  arguments = @progress.knowledge.get_all(step.arguments)
    else panic("a call starts after those that it takes data from")
  request = Request { service: step.service, arguments }
  answer = @world.answer(request)
  end_ms = @now_ms + answer.delay_ms
  @flights.push(Flight { step: index, exchange: @exchanges.size, end_ms }, lands_before)
  @exchanges.push(Exchange {
    site: step.site,
    request,
    ending: Ending.of(answer.reply),
    start_ms: @now_ms,
    end_ms,
  })

  @progress.start(index)
}

// Moves the clock on to the next reply, and takes in all that arrive at that moment.
fn Simulation.land_next_calls(edit self) {
  // No time passes while a call could start, or while one runs that's known to be needless.
  proved require no_change_is_due(@progress) and no_read_is_due(@progress, @progress.states.size)
  proved require @progress.runs_no_wrong_guess()

  @now_ms = @flights.peek()?.end_ms else panic("a handler that waits has a call running")
  while @flights.peek()?.end_ms == @now_ms and @flights.pop(lands_before) is some(flight) {
    exchange = @exchanges[flight.exchange]
    if exchange.ending is :replied(_) { @world.apply(exchange.request) }
    @progress.end(flight.step, exchange.reply())
  }
}
