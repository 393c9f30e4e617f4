// The steps that Undo and Redo go through, and the warning before she leaves her work behind.
import router
import extra/undo
import ./rules/show { Show }

// Each step is a whole show, so undoing a snip also undoes the fall.
var shows = undo.History<Show>.new(max_steps: 200)
pub live can_undo = @shows.can_undo()
pub live can_redo = @shows.can_redo()

// The cable whose length was last stepped, and when, if the history hasn't changed since.
var last_stepped: (Int, MonotonicTime)? = none

// Whether she has changed a cable or moved a stake in any show, since Undo can bring that show
// back.
var has_handiwork = false

task ask_before_leaving {
  run while @has_handiwork

  await router.ask_before_leaving(
    "Leave? What you've tied, snipped, tuned and moved won't be kept."
  )
}

pub fn record(take before: Show) {
  @shows.record(before)
  @last_stepped = none
}

// Records a change to a cable or a stake. Steps of the same cable's length that are under a second
// apart are undone together.
pub fn record_handiwork(take before: Show, stepped_cable: Int? = none) {
  now = Clock.monotonic()
  is_same_run = @last_stepped is some((cable, time)) and cable == stepped_cable and now - time < 1s
  if not is_same_run { record(before) }
  @last_stepped = stepped_cable.map(cable => (cable, now))
  @has_handiwork = true
}

pub fn go_back(edit show: Show) {
  if @shows.undo(edit show) { resume(edit show) }
}

pub fn go_forward(edit show: Show) {
  if @shows.redo(edit show) { resume(edit show) }
}

// A show may have been put away in the middle of a rescue, which mustn't go on when it comes back.
fn resume(edit show: Show) {
  show.note_use()
  @last_stepped = none
}
