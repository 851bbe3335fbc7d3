// Follows the skip files that are links, wherever they go, so that pruning can spare what they lead
// to. It only looks at names and links, and opens no file.
import file_details
import io
import system
import unix { Metadata }

// Where some links lead
pub type Links { names: List<Text> = [], files: List<Metadata> = [] }

pub fn Links.new() -> Links { Links {} }

// A link may name a file that isn't there yet, or spell it in a way that only the disk knows.
pub fn Links.lead_to(self, name: Str, file: io.Stat) -> Bool {
  @names.any(it => it.equals_no_case_ascii(name))
    or @files.any(it => it.device == file.device and it.inode == file.inode)
}

// Adds where this file leads, if it's a link. This fails if a folder on the way can't be entered.
pub fn Links.follow(edit self, folder: Path, name: Str) {
  var at: Text = "{folder}/{name}", passed = List<Metadata>()
  while metadata_of(at, false) is some(link) and link.kind == :link {
    if passed.any(it => it.is_same_file(link)) { break }
    passed.push(link)
    if metadata_of(at, true) is some(file) { @files.push(file) }

    target = system.decode_file_name(file_details.link_target(system.any_path(at)))
    @names.push(target.cut_last('/').1 else target)
    at = if target.starts_with("/") { target } else { "{at.cut_last('/').0}/{target}" }
  }
}

// This is none for a loop of links, and for a name that the disk can't hold, too.
fn metadata_of(at: Str, is_followed: Bool) -> Metadata? {
  path = system.any_path(at)
  file_details.metadata(path, is_followed) catch io.Error { reason: :invalid, .. } { none }
}
