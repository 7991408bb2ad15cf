// The command line comes once there's a referee for it to run.
import ./calendar

fn main() -> u8 {
  if calendar.is_valid(2024, 2, 29) { 0 } else { 1 }
}
