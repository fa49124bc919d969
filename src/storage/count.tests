import system { FakeDisk }
import ./helpers { add, count_file, saved }

with Fs, Disk, FileInfo, FileControl = FakeDisk.new()

test "a count that was cut short isn't taken for a lower one" {
  for _ in 0..12 { add("a") }
  Fs.files[count_file] = copy each("", "1", "12").bytes
  expect saved() fails :unreadable(_)
  expect add("b") fails :unreadable(_)
}

test "a store whose count is missing or behind opens, and a writer brings the count up to date" {
  add("a")
  add("b".repeat(500), checkpoint_size: each(1, usual_checkpoint_size))
  if each(false, true) { io.remove(count_file) } else { io.save(count_file, "1\n") }
  expect saved().size == 501

  _ = open("store", :existing, _ => true)
  expect io.read_text(count_file) == "2\n"
}
