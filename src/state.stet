// The stored data, and the rules that every change to it has to follow.
import server/saved_state
import server/store
import ./dials
import ./names { PropertyId }
import ./refusal { Refusal }

pub data Property {
  yearly_use: dials.Value,  // The office's figure, which stands in until there's a history.
}

pub type State { properties: store.Table<PropertyId, Property> = store.Table() }

pub State is store.Tables

pub const database = saved_state.Database<State>.new()

pub fn State.new() -> State { State {} }

pub State is saved_state.Stored {
  fn rules(_before: State, _after: State, edit _tx: saved_state.Tx) {}
}

// ## Properties

pub fn State.add_property(edit self, id: PropertyId, yearly_use: dials.Value) {
  if @properties.has(id) { fail Refusal.property_exists }
  @properties.insert(id, Property { yearly_use })
}
