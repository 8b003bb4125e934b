// Marks a line that can't be reached. Unlike a plain panic, each call has to be proved so.
pub fn unreachable(why: Str) -> never {
  proved require false

  panic("{why}")
}
