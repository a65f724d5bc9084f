// Saves the tree for as long as the server runs.
import tasks
import ./hub
import ./data_folder { DataFolder }
import ./snapshot { Snapshot }

// Time passes in the tree even when nothing happens.
const max_time_between_saves = 10s

// Runs until it's canceled, and then saves once more.
pub fn run(folder: DataFolder) {
  while tasks.sleep(max_time_between_saves) is :woke { keep(folder) }
  keep(folder)
}

fn keep(folder: DataFolder) {
  tree = hub.change(colony => Snapshot.of(colony))
  tasks.uncanceled(forever, () => folder.save(tree)) catch e {
    Log.line("can't keep the tree: {e}")
    tasks.quit(1)
  }
}
