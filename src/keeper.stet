// Saves the tree for as long as the server runs. Changes that are made during one save all go in
// the next, so many birds cost the disk no more than one busy bird does.
import tasks
import ./hub
import ./data_folder { DataFolder }

// Time passes in the tree even when nothing happens.
const max_time_between_saves = 10s

// Runs until it's canceled, and then saves once more.
pub fn run(folder: DataFolder) {
  loop {
    hub.wait_for_change(max_time_between_saves)
    if tasks.is_canceled() { break }
    keep(folder)
  }

  keep(folder)
}

fn keep(folder: DataFolder) {
  // **Only what has been saved counts as kept.**
  claim before hub.set_kept(kept) {
    last hub.snapshot returned taken
      and taken.1 == kept
      and DataFolder.save(tree: taken.0) returned _
  }

  (tree, mark) = hub.snapshot()
  tasks.uncanceled(forever, () => folder.save(tree)) catch e {
    Log.line("can't keep the tree: {e}")
    tasks.quit(1)
  }

  hub.set_kept(mark)
}
