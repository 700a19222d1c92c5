// The notes that the browser keeps, which all of its tabs share.
import storage
import ./rules/casebook { Casebook }

pub live casebook = storage.slot("casebook", Casebook {}, from_text: Casebook.parse)

// A tab that was frozen, or in the back/forward cache, may have missed another tab's saves.
pub fn catch_up() { @casebook.read_again() }
