// The stored data, and the rules that every change to it follows.
import error
import time
import server/saved_state { Tx }
import server/store
import ./network { Id, Network }

pub type Role = coordinator | driver | sensor

// `sensors` are the meters and tanks whose readings this key may post.
pub data AccessKey { hash: Text, role: Role, sensors: List<Id> }
pub data KeyIndexes { hash: store.Index<Text> }

KeyIndexes is store.Indexes<Id, AccessKey> {
  fn add_keys(edit self, _name: Id, key: AccessKey) { @hash.add_unique(key.hash) }
}

pub type State {
  // Each is in effect from its day until the next one's.
  pub networks: store.Table<time.Date, Network> = store.Table(),

  // By the holder's name.
  pub keys: store.Table<Id, AccessKey, store.InMemory, KeyIndexes> = store.Table(),
}

pub State is store.Tables

pub const database = saved_state.Database<State>.new()

pub fn State.network_on(self, day: time.Date) -> Network? {
  @networks.all().through(day).reversed().limit(1).values().pop()
}

pub State is saved_state.Stored {
  fn check_caller(self, user: saved_state.AppUser, _now: Moment) {
    hash = user.key_hash else return
    if @keys.find(it => it.hash, hash) is none { fail error.new(401, code: "key_revoked") }
  }

  fn rules(before: State, after: State, edit tx: Tx) {
    State { networks, keys: _ } = after

    are_sound = networks.all_changes(before.networks, (_, _, saved) => saved?.flaw() is none)
    tx.guard_rule("a saved network has no flaw", are_sound)
  }
}
