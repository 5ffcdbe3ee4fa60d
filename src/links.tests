import system { FakeDisk }

with Fs, Disk, FileInfo, FileControl = FakeDisk.new()

test "a link that leaves the folder, names it by its path or loops is refused" {
  folder = io.Folder.open_or_create("map")
  folder.save("real", "")
  target: Path = each("../real", "../map/real", "/here/map/real", "pages")
  file_details.make_symlink(target, "map/pages")
  expect follow(folder, "pages") fails io.Error { path: "map/pages", .. }
}

test "a name needn't exist, and nor does a link's target" {
  folder = io.Folder.open_or_create("map")
  file_details.make_symlink("gone", "map/pages")
  expect follow(folder, each("pages", "gone")) == "gone"
}
