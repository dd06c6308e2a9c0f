import system { FakeDisk }
import unix

with Fs, Disk, FileInfo, FileControl = FakeDisk.new(), Process = unix.FakeProcess.new()

test "a file that's saved in the folder during a build is kept, and so is the last build" {
  save("o", add => add(:file("a.csv", "old")))
  expect save("o", add => {
    add(:file("a.csv", "new"))
    io.save("o/cloud.tif", "mine")
  }) fails NotOurs { name: "cloud.tif" }

  expect io.read_text("o/cloud.tif") == "mine" and io.read_text("o/a.csv") == "old"
}
