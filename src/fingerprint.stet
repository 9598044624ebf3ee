// Tells whether two files have the same bytes, without holding both.
import xxh

// Albums' records hold these, so another hash would make every existing copy count as edited.
pub fn fingerprint(bytes: [u8]) -> u64 { xxh.xxh64(bytes) }
