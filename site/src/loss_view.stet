// Tells the player that the saved logbook couldn't be read, until they dismiss that.
import json { Json }
import storage
import ./state

// The notice is saved by itself, since the first move makes the logbook readable again. It's
// `dismissed` only until then, so that a later loss gets a notice of its own.
type Notice = absent | showing | dismissed
Notice is Json

live notice = storage.slot("logbook-notice", Notice.absent, shows_notice: false)

task watch_for_loss {
  restart on state.is_unreadable

  update_notice()
}

pub fn update_notice() {
  match @notice.value {
    :absent if state.is_lost => @notice.set(:showing)
    :dismissed if not state.is_unreadable => @notice.set(:absent)
    else => {}
  }
}

pub fn dismiss_notice() {
  @notice.set(if state.is_unreadable { :dismissed } else { :absent })
}

pub view LossNotice() {
  if @notice.value == :showing {
    <div class="alert warning loss" role="alert">
      <p>"The saved players and records couldn't be read, so the game has started afresh."</p>
      <button class="small" on.click={dismiss_notice()}>"Dismiss"</button>
    </div>
  }
}
