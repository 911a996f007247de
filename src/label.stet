// Tells a store's runs and logs from other files of the same name.
//
// Checksums can't, since a file brings its own. So each new file gets a random stamp, which is kept
// both in it and in the manifest. A copy of a store draws other stamps for the files that it makes.

pub type Stamp = u64

pub fn new_stamp() -> Stamp { Random.bytes(8).load_le64(0) }

// A file that an earlier release wrote has no stamp.
pub data Label { id: Size, stamp: Stamp? }

pub fn Label.new(id: Size) -> Label { Label { id, stamp: new_stamp() } }
