// Shows the limits that README.md warns of.
import server/scenarios
import ../main { run_on, square }

with scenarios

test "where liars guess an order, the exit code depends on the seed" {
  scenario = """
    source depot
    tolerate 1
    link depot ash birch
    link elm ash birch
    loss 20
    liar ash invents 1 peak
    liar birch invents 1 peak
    at 5 order peak
    """
  expect run_on(scenario, "--seed 1").exit_code == 1
  expect run_on(scenario, "--seed 2").exit_code == 0
}

test "an inventor's guess can reach a meter that has no path to the source" {
  result = run_on("{square}link oak yew\ntolerate 0 at oak\nliar yew invents 1 peak 31c")
  expect result.exit_code == 0 and result.stdout.contains("accepted by 4 of 4 honest meters.")
}

test "a higher limit may reach a meter that isn't held back, through an inventor" {
  scenario = """
    source depot
    tolerate 1
    link depot ash birch
    link elm ash fir
    link fir birch
    liar fir invents 9 free
    at 0 order peak
    """
  low = run_on("{scenario}\nvouch 1").stdout
  expect low.contains(`"peak": accepted by 2 of 3`) and not low.contains("Held back")
  expect run_on("{scenario}\nvouch 2").stdout.contains(`"peak": accepted by 3 of 3`)
}

test "tariffs that only look alike hide a break-in" {
  tariff = each("free#hacked", "free\u{2800}", "fr\u{435}e")
  result = run_on("{square}liar ash alters {tariff}\nliar birch alters free")
  expect result.exit_code == 0 and result.stdout.count("Forged order 1") == 2
}
