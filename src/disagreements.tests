// For the tests that give the program a wrong answer from the lanes, and expect it to stop.
import tasks

// 6 works and is symmetrical, 4 fails on row 2, and 5 fails on row 1.
pub const mesh = "cast on 4..6\nrow *yo, k2tog*\nrow *k3*"

pub fn is_stopped(attempt: concurrent fn()) -> Bool {
  tasks.isolated(attempt) catch _ { return true }
  false
}
