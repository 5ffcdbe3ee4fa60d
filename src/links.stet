// One of a store's files may be a link to another name inside its folder. An `io.Folder` follows no
// link, so that's done here, without leaving the folder or using its path.
import file_details
import io
import system

const max_links = 40  // This is where Linux gives up too.

// Returns the name, relative to the folder, that `name` leads to. Nothing has to be there.
pub fn follow(folder: io.Folder, name: Str) -> Text {
  var path: Text = name
  for _ in 0..=max_links {
    if folder.stat(path)?.kind != :link { return path }

    target = system.decode_file_name(file_details.link_target_in(folder, path))
    path = destination(path, target) else fail folder.error(name, :denied)
  }

  fail folder.error(name, :link)
}

// Returns none if the target is absolute, or climbs out of the folder.
fn destination(link: Str, target: Str) -> Text? {
  if target.starts_with("/") { return none }

  var parts = link.split('/').list()
  _ = parts.pop()
  for part in target.split('/') {
    match part {
      "" | "." => {}
      ".." => _ = try parts.pop()
      else => parts.push(part)
    }
  }

  parts.join("/")
}
