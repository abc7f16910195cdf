// Runs random scenarios through the command, and checks each report against the model.
import server/scenarios { CommandResult, run_command }
import ../main { run_on, with_tool }
import ../model

with scenarios

fn check_random_runs(seed: u64, draw_plan: fn(u64) -> model.Plan) {
  with_tool(() => {
    for offset in 0..5 {
      plan = draw_plan(seed +% u64(offset))
      result = run_command("- --seed {seed}", input: plan.scenario())
      plan.check_summary(result.stdout)
      expect result.exit_code == plan.check_timeline(result.stdout)
      expect result.exit_code == Int(result.stdout.lines().any(shows_harm))
    }
  })
}

fn shows_harm(summary_line: Str) -> Bool {
  summary_line.starts_with("  Fooled ")
    or (summary_line.starts_with("Forged ") and not summary_line.contains("accepted by 0 of"))
}

test "a random run's report and exit code are the model's" (seed: u64) {
  check_random_runs(seed, model.random_plan)
}

test "a random run with vouching is the model's too" (seed: u64) {
  check_random_runs(seed, model.random_vouching_plan)
}

test "a random run with own counts is the model's too" (seed: u64) {
  check_random_runs(seed, model.random_plan_with_own_counts)
}

test "the exit code is 1 exactly when the summary shows harm" (seed: u64) {
  with_tool(() => {
    for offset in 0..20 {
      plan = model.random_plan(seed +% u64(offset))
      result = run_command("- --seed {seed}", input: plan.scenario())
      expect result.exit_code == Int(result.stdout.lines().any(shows_harm))
    }
  })
}

test "--summary is the middle of the full report, with the same exit code" (seed: u64) {
  input = model.random_plan(seed).scenario()
  full = run_on(input, "--seed {seed}")
  (_, some(rest)) = full.stdout.cut_text("\n\n") else panic("a blank line ends the timeline")
  expect run_on(input, "--seed {seed} --summary")
    == CommandResult { ..full, stdout: rest.cut_text("Settled at tick ").0 }
}
