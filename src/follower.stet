// Watches a file that another program is writing.
import io

pub type Follower {
  pub readonly path: Path,
  last_read: io.Stat? = none,
  last_seen: io.Stat? = none,
}

pub fn Follower.new(path: Path) -> Follower { Follower { path } }

// Passes the file's contents and the time that it was written to `use`, if it has changed since
// they were last taken.
pub fn Follower.check<E>(edit self, use: fn([u8], Moment) fails E) {
  file = io.open(@path)
  stat = file.stat()
  is_settled = replace(edit @last_seen, stat) == stat
  if @last_read == stat { return }

  // A file that has shrunk is probably being exported again. Half of it would put a false dip in
  // the record of estimates, so wait until two checks find it the same.
  if @last_read is some(earlier) and stat.size < earlier.size and not is_settled {
    fail file.error(:changed)
  }

  // Reading a fixed size means that a busy writer can't keep the read from finishing.
  use(file.read_exact(0, stat.size) else fail file.error(:changed), stat.modified.moment())
  @last_read = stat
}
