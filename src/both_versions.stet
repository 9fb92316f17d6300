// Runs both versions of a handler on the same made-up replies, and checks that they agree. It does
// that once for `trace`, and many times for `compare`, which sums them up.
import unicode
import ./audit { Breach }
import ./concurrent
import ./plan { Plan }
import ./run { Run }
import ./sequential
import ./syntax { Handler, Service }
import ./world { Scenario, World }

pub data Runs { written: Run, fast: Run }

pub data Disagreement { seed: Int, breach: Breach }

// Fails if the concurrent run breaks a rule.
pub fn run_once(services: [Service], handler: Handler, plan: Plan, scenario: Scenario) -> Runs {
  made_up = World(services, handler, scenario)
  written = sequential.simulate(handler, made_up)
  fast = concurrent.simulate(plan, made_up)
  if audit.find_breach(services, written, fast) is some(breach) {
    fail Disagreement { seed: scenario.seed, breach }
  }

  Runs { written, fast }
}

// What one version did in the runs that gave a page.
type Tally { times_ms: List<Int> = [], calls: Int = 0 }

pub type Summary {
  runs: Int,
  written: Tally = Tally {},
  fast: Tally = Tally {},
  pages_with_fallback: Int = 0,
  unreached: Map<Size, Int>,  // The line of each call that no run or round reached, by its offset.
}

// Tries `runs` seeds, from the scenario's on. Fails at the first run that breaks a rule.
pub fn compare(
  services: [Service],
  handler: Handler,
  take scenario: Scenario,
  runs: u32,
) -> Summary {
  plan = Plan(services, handler)
  unreached = Map.of(plan.steps, step => (step.site.at, step.site.line))
  var summary = Summary { runs, unreached }
  first_seed = scenario.seed
  for seed in first_seed..first_seed + runs {
    scenario.seed = seed
    Runs { written, fast } = run_once(services, handler, plan, scenario)
    for call in written.exchanges { _ = summary.unreached.swap_remove(call.site.at) }
    if is_page_with_fallback(written) { summary.pages_with_fallback += 1 }
    summary.written.add(written)
    summary.fast.add(fast)
  }

  summary
}

// The sequential version makes no guesses, so each of its calls was needed.
fn is_page_with_fallback(written: Run) -> Bool {
  written.outcome is :page(_) and written.exchanges.any(call => call.ending is :failed)
}

fn Tally.add(edit self, run: Run) {
  if run.outcome is :failure(_) { return }
  @times_ms.push(run.elapsed_ms)
  @calls += run.exchanges.size
}

// Returns the least time that at least this share of the runs took no longer than.
fn Tally.percentile(self, percent: Int) -> Int {
  @times_ms.sorted()[(@times_ms.size * percent).ceil_div(100) - 1]
}

fn Tally.calls_per_page(self) -> Text { (F64(@calls) / F64(@times_ms.size)).to_fixed(1) }

fn speedup(before_ms: Int, after_ms: Int) -> Text {
  if after_ms == 0 { "" } else { "{(F64(before_ms) / F64(after_ms)).to_fixed(1)}x" }
}

pub fn Summary.report(self, name: Str) -> Text {
  pages = @written.times_ms.size
  var report = "{name}: both versions agreed in {@runs.with_noun("run", "runs")}, on "
    + "{pages.with_noun("page", "pages")} and {(@runs - pages).with_noun("failure", "failures")}.\n"
  if @pages_with_fallback > 0 {
    report.add("{@pages_with_fallback.with_commas()} of the pages used a fallback.\n")
  }

  if pages > 0 { report.add("\n{@timings()}") }

  var lines = @unreached.values().sorted()
  lines.dedup()
  if not lines.is_empty() {
    report.add("\nLines with a call that no run reached: {lines.map(line => "{line}").join(", ")}.")
    report.add(" Try --set or more --runs.\n")
  }

  report
}

fn Summary.timings(self) -> Text {
  var rows: List<List<Text>> = [["", "sequential", "concurrent", "speedup"]]
  for (label, percent) in [("median", 50), ("95th percentile", 95), ("slowest", 100)] {
    before_ms = @written.percentile(percent)
    after_ms = @fast.percentile(percent)
    rows.push([label, "{before_ms} ms", "{after_ms} ms", speedup(before_ms, after_ms)])
  }

  rows.push(["calls per page", @written.calls_per_page(), @fast.calls_per_page()])
  unicode.format_table(rows, [:left, :right, :right, :right])
}
