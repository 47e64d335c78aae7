// Says whether a summit is played for high stakes.
import icons { Icon }

pub view StakesBadge(is_high_stakes: Bool) {
  if is_high_stakes {
    <span class="stakes badge warning"><Icon name={icons.flame}/>"High stakes on"</span>
  } else {
    <span class="stakes badge">"High stakes off"</span>
  }
}
