// The files on the simulated machine that a session reads and writes.
import server/scenarios { read_file, write_file }
import ../printed_report { incidents_in }

const standard_json: [u8] = embed "../../demo/profile.json"

// Writes the default profile to arm.json, with any changes. It edits the text, so that a test can
// write what no Profile could hold. `steps` is JSON, and all the moves share `started`.
pub fn write_profile(
  left_key: Str = "left",
  right_key: Str = "right",
  steps: Str? = "[1, 5, 20]",
  refused: Str? = none,
  ready: Str? = none,
  started: Str? = none,
) {
  var optional_fields = ""
  if steps is some(list) { optional_fields.add("\"steps\": {list},") }
  if refused is some(line) { optional_fields.add("\"refused\": \"{line}\",") }
  if ready is some(text) { optional_fields.add("\"ready\": \"{text}\",") }

  var edited = standard_json
    .replace(`"steps": [1, 5, 20],`, optional_fields)
    .replace(`"key": "left"`, "\"key\": \"{left_key}\"")
    .replace(`"key": "right"`, "\"key\": \"{right_key}\"")
  if started is some(line) {
    for way in "LEFT RIGHT OUT IN UP DOWN".words() { edited = edited.replace("MOVING {way}", line) }
  }

  write_file("arm.json", edited)
}

// What a session with `--report out` has saved.
pub fn saved_report() -> Text { read_file("out") else panic("no report was saved") }
pub fn incidents() -> List<Text> { incidents_in(saved_report()) }
