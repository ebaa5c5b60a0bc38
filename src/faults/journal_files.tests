// Helpers that look at the bytes of the journal's two files.
import server/scenarios { read_file_bytes }

pub const record_size = 29  // Roughly.

pub fn journal_file(index: Int) -> List<u8> {
  read_file_bytes("machine/journal.{index}") else panic("the journal is two files")
}

// The bytes of a journal's file that are in use. The rest are zeros.
pub fn used_size(file: [u8]) -> Int { (file.find_last_where(byte => byte != 0) else -1) + 1 }

// The index of the file that's in use. The other one is idle until the next checkpoint.
pub fn active_index() -> Int {
  if used_size(journal_file(0)) == journal_size() { 0 } else { 1 }
}

pub fn journal_size() -> Int { max(used_size(journal_file(0)), used_size(journal_file(1))) }
