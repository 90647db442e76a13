// Shares, to the nearest whole percent.
import ../../share/findings { Curve }

pub fn percent(part: Int, whole: Int) -> Int { (200 * part + whole) / (2 * whole) }

pub fn average_percent(curve: Curve) -> Int {
  percent(curve.following.sum(), curve.listeners * curve.following.size)
}
