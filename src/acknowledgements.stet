// Which pulled uses their customers have acknowledged.
import server/store
import ./register { Key }

data Acknowledgement {}

pub type Acknowledgements { rows: store.Table<Key, Acknowledgement> = store.Table() }

pub Acknowledgements is store.Tables

pub fn Acknowledgements.new() -> Acknowledgements { Acknowledgements {} }

pub fn Acknowledgements.has(self, key: Key) -> Bool { @rows.has(key) }

pub fn Acknowledgements.add(edit self, key: Key) { @rows.put(key, Acknowledgement {}) }

pub fn Acknowledgements.remove(edit self, key: Key) { @rows.remove(key) }
