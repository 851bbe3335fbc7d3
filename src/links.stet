// Follows the skip files that are links, wherever they go, so that pruning can spare what they lead
// to. It only looks at names and links, and opens no file.
import file_details
import io
import system
import unix { Metadata }

// A link on the way from a skip file
pub data Link {
  target_name: Text,  // This has no folders.
  end: Metadata?,     // The file that it leads to in the end, if there is one
}

// Returns each link on the way from this file, starting with itself if it's one. This fails if a
// folder on the way can't be entered.
pub fn follow(folder: Path, name: Str) -> List<Link> {
  claim never uses files except [file_details.metadata, file_details.link_target]

  var at: Text = "{folder}/{name}", passed = List<Metadata>(), links = List<Link>()
  loop {
    path = system.any_path(at)
    link = or_missing(() => file_details.metadata(path, false)) else return links
    if link.kind != :link or passed.any(it => it.is_same_file(link)) { return links }
    passed.push(link)

    end = or_missing(() => file_details.metadata(path, true))
    target = system.decode_file_name(file_details.link_target(path))
    links.push(Link { target_name: target.cut_last('/').1 else target, end })
    at = if target.starts_with("/") { target } else { "{at.cut_last('/').0}/{target}" }
  }
}

// There's no file behind a loop of links, or at a name that the disk can't hold.
pub fn or_missing<T>(look: fn() -> T? fails io.Error) -> T? {
  look() catch io.Error { reason: :invalid, .. } { none }
}
