// A short way for tests to write a match.
import addup { Match }

pub fn pair(l: Size, r: Size, difference: Int = 0) -> Match {
  Match { left: [l], right: [r], difference }
}
