// Which files in a folder the episodes use, so that pruning can spare them.
import io
import ./links { or_missing }
import ./skip_files { Format }

// How an episode uses a file that doesn't have its skip file's name
pub type Use =
  | respelled  // The disk takes that name for this file, as one that ignores accents does.
  | linked     // Its skip file leads to this one.

pub type InUse {
  files: List<UsedFile>,
  link_targets: List<Text>,  // A link may name a file that isn't there yet.
}

type UsedFile { device: Int, inode: Int, how: Use }

// `unlisted` has the episodes' skip file names that the folder doesn't list. Any of their skip
// files, of either format and in any of `skip_folders`, may be a link into this folder.
pub fn InUse.new(
  folder: io.Folder,
  unlisted: [Text],
  episode_names: [Text],
  skip_folders: [Path],
) -> InUse {
  var in_use = InUse { files: [], link_targets: [] }
  for path in skip_folders {
    for format in Format.all {
      for name in episode_names { in_use.add_links(path, skip_files.file_name(format, name)) }
    }
  }

  for name in unlisted {
    stat = or_missing(() => folder.stat(name)) else continue
    in_use.files.push(UsedFile { device: stat.device, inode: stat.inode, how: :respelled })
  }

  in_use
}

fn InUse.add_links(edit self, folder: Path, name: Str) {
  for link in links.follow(folder, name) {
    @link_targets.push(link.target_name)
    if link.end is some(file) {
      @files.push(UsedFile { device: file.device, inode: file.inode, how: :linked })
    }
  }
}

// An episode's own file is that, even if a link leads to it too.
pub fn InUse.use_of(self, name: Str, file: io.Stat) -> Use? {
  same = @files.filter(it => it.device == file.device and it.inode == file.inode)
  if same.any(it => it.how == :respelled) { return :respelled }
  if not same.is_empty() or @link_targets.any(it => it.equals_no_case_ascii(name)) {
    return :linked
  }

  none
}
