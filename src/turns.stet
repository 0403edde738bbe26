// Makes runs that have a file in common take turns.
import cli
import io

// The turn lasts until the result is dropped.
pub fn wait_for(files: [cli.File]) -> List<Locked> {
  claim never uses files except [files.read, io.open_to_write, io.File.lock]
  claim before io.open_to_write(_, create, _) { not create }

  loop {
    // Every run locks in the same order, and once for each file, so none can wait forever.
    var opened = files.filter_map(file => open_to_lock(file.path()))
    opened.sort_by(each => each.identity())
    opened.dedup_by(each => each.identity())
    for each in opened { each.file.lock() }

    // A run that this one waited for may have replaced some of them.
    if opened.all(each => io.stat(each.path)?.is_same_file(each.stat) == true) { return opened }
  }
}

pub type Locked { path: Path, stat: io.Stat, file: io.File }

fn Locked.identity(self) -> (Int, Int) { (@stat.device, @stat.inode) }

// A lock needs the right to write, so this returns none for a pipe or a read-only file.
fn open_to_lock(path: Path) -> Locked? {
  if io.stat(path)?.kind != :file { return none }
  file = io.open_to_write(path, create: false) catch e {
    if e.reason is :denied | :read_only { return none }
    fail e
  }

  Locked { path, stat: file.stat(), file }
}
