// Reads an account of losses, to compare it with the models.

import fallbacks { Adapted, Loss, Part }
import ./table_model { Price }

pub fn price_of(adapted: Adapted, original: Part) -> Price {
  (adapted.cost(), adapted.losses.size, removal_count(original, [], adapted.losses))
}

fn removal_count(part: Part, path: [Size], losses: [Loss]) -> Int {
  var count = Int(is_gone(part, path, losses))
  for at, child in part.children { count += removal_count(child, path + [at], losses) }
  count
}

// Whether the account leaves nothing of the part at this path. A drop around it isn't looked at.
pub fn is_gone(part: Part, path: [Size], losses: [Loss]) -> Bool {
  last = losses.last_where(loss => loss.path == path) else return false
  is_flat = losses.any(loss => loss.path == path and loss.substitute.change is :flatten(_))
  match last.substitute.change {
    :drop => true
    :unwrap => is_flat or every at, child in part.children { is_gone(child, path + [at], losses) }
    else => false
  }
}
