// Says that the browser's saved wall couldn't be read, until that's dismissed.
import json { Json }
import storage
import ./workshop

// This is saved, since the first change to the samples replaces what couldn't be read, and the
// notice has to outlast that and a reload.
type Stage = unneeded | showing | dismissed

Stage is Json

pub view UnreadNotice() {
  live stage = storage.slot("unread notice", Stage.unneeded, shows_notice: false)

  task follow_wall {
    restart on workshop.is_unreadable

    if workshop.is_unreadable and @stage.value == :unneeded { @stage.set(:showing) }
    if not workshop.is_unreadable and @stage.value == :dismissed { @stage.set(:unneeded) }
  }

  if @stage.value == :showing {
    <div class="unread" role="alert">
      <p>
        "The wall that this browser had saved couldn’t be read, so the samples stand in for it."
      </p>
      <button
        type="button"
        class="small"
        on.click={@stage.set(if workshop.is_unreadable { :dismissed } else { :unneeded })}
      >
        "Dismiss"
      </button>
    </div>
  }
}
