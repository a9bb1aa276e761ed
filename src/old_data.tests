// The files in old_data/ are what the server of 1dc292c saved in a scene. Di reviewed the second
// round of Ann's Tin, which is still a draft, and was then added to the first round's authors. Max,
// a second leader, invited Zed, who hasn't accepted.
import server/scenarios { wait }
import ./main { play_with_files }

const spare_journal: [u8] = embed "old_data/state.0"
const journal: [u8] = embed "old_data/state.1"
const journal_end: [u8] = embed "old_data/state.end"

pub const old_code_for_zed = "961e8cd0dbab12bf8318b68f85a680cn"

// Starts the server on those files, and runs a scene three days later.
pub fn play_on_old_data(scene: fn()) {
  files: [(Str, [u8])] = [
    ("data/state.0", spare_journal),
    ("data/state.1", journal),
    ("data/state.end", journal_end),
  ]
  play_with_files(files, () => {
    // Every scene numbers its calls alike, so sooner they'd be taken for repeats of the saved ones.
    wait(72h)
    scene()
  })
}
