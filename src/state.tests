// Each test breaks a rule on purpose, so that it's noticed if the rule is weakened.
import ./fixtures { date, small_camp }

fn allows(before: State, change: fn(edit State)) -> Bool {
  var after = copy before, tx = saved_state.fake_tx("", Moment.epoch())
  change(edit after)
  saved_state.run_rules(before, after, edit tx)
  tx.broken_rule is none
}

test "a saved network has no flaw" {
  flawed = Network { ..small_camp(), zones: [] }
  expect allows(State {}, state => state.networks.put(date("2027-02-01"), small_camp()))
  expect not allows(State {}, state => state.networks.put(date("2027-02-01"), flawed))
}
