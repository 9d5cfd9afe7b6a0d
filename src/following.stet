// What one class is told in each minute, if the advice is always followed.
import ./advice { Action, choose_action }
import ./evidence { Evidence }
import ./vehicles { Class }
import ./window { Window }

// Returns an action for each of `minutes`, which are oldest first. The first of them is the latest
// in `window`, and the class was told `opening` then.
//
// This keeps two counts in place of a window, so that a minute's work doesn't grow with
// `calm_minutes`. It needn't look at the other classes, since advice that's followed lists every
// class that's held.
pub fn follow(class: Class, opening: Action, window: Window, minutes: [Evidence]) -> List<Action> {
  var actions: List<Action> = [opening]
  var calm = window.calm_minutes(class), clear = window.clear_minutes(class)
  for offset in 1..minutes.size {
    minute = minutes[offset]
    calm = if minute.is_calm(class, window.quorum) { calm + 1 } else { 0 }
    clear = if minute.is_clear(class, window.quorum) { clear + 1 } else { 0 }

    // If the class was open a minute ago, none of the window's earlier minutes closes it.
    was_barred = actions[offset - 1].is_barred
    is_barred = if was_barred {
      calm < window.minutes.size
    } else {
      minute.closes(class, window.quorum)
    }

    actions.push(choose_action(was_barred, is_barred, is_confirmed: clear >= window.minutes.size))
  }

  actions
}
