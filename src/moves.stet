// What happens when a student moves between terminals. A terminal's cut-off is the moment that the
// student left it. Its events that are stamped from then on are left out, since someone else may
// have sat down there.
import ./state { Sitting }

// Cuts off each other terminal that isn't cut off already, and lifts this one's cut-off.
pub fn move_to(edit sitting: Sitting, terminal_id: Str, now: Moment) {
  claim every id: Text {
    earlier = (old sitting).cut_offs.get(id)
    sitting.cut_offs.get(id)
      == if id == terminal_id {
        none
      } else if earlier is none and (old sitting).terminals.has(id) {
        some(now)
      } else {
        earlier
      }
  }

  for id in sitting.terminals {
    if not sitting.cut_offs.has(id) { sitting.cut_offs[id] = now }
  }

  _ = sitting.cut_offs.swap_remove(terminal_id)
  _ = sitting.terminals.push_unique(terminal_id)
}

pub fn is_after_move(stamp: Moment, cut_off: Moment?) -> Bool {
  stamp >= (cut_off else return false)
}
