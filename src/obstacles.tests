// Recoveries that meet a file which hasn't been edited, but can't be moved.
import io
import server/scenarios
import ./main
import ./venue { kill_commit_halfway, on_host, prepare, recover, starting_files }

fn with_prepared_venue(scene: fn()) {
  scenarios.run(main.main, autostart: false, files: starting_files, () => {
    prepare()
    scene()
  })
}

test "a program that only holds a file open doesn't leave the set mixed" with scenarios {
  with_prepared_venue(() => {
    kill_commit_halfway()
    on_host(() => {
      _editor = io.open_to_write("net/core.conf")
      expect recover() == "old"
    })
  })
}
