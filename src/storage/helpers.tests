// What the storage tests share. They keep their store in the folder called store.
import ./storage { open, read, usual_checkpoint_size }

pub const log_files = ["store/bindings.0", "store/bindings.1"]
pub const count_file = "store/bindings.count"

// The state in these tests is the records' bytes, joined.
pub fn saved() -> Text {
  var state = List<u8>()
  read("store", record => {
    state.extend(record)
    true
  })

  state.utf8_lossy()
}

pub fn add(text: Str, checkpoint_size: Int = usual_checkpoint_size) {
  var state = List<u8>()
  var writer = open("store", :create_if_missing, checkpoint_size, record => {
    state.extend(record)
    true
  })

  state.extend(text)
  writer.commit(text, () => state)
}
