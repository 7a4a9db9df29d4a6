// The stored data, and the rules that every change to it follows.
import time
import server/saved_state { Tx }
import server/store
import ./network { Network }

pub type State {
  // Each is in effect from its day until the next one's.
  pub networks: store.Table<time.Date, Network> = store.Table(),
}

pub State is store.Tables

pub const database = saved_state.Database<State>.new()

pub fn State.network_on(self, day: time.Date) -> Network? {
  @networks.all().through(day).reversed().limit(1).values().pop()
}

pub State is saved_state.Stored {
  fn rules(before: State, after: State, edit tx: Tx) {
    State { networks } = after

    are_sound = networks.all_changes(before.networks, (_, _, saved) => saved?.flaw() is none)
    tx.guard_rule("a saved network has no flaw", are_sound)
  }
}
