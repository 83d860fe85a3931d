// Watches a file that another program is writing, and is meant to be checked once a second.
import io
import xxh

// A file that has been rewritten may be part of a new export, which would put a false dip in the
// record of estimates. So it has to stay the same for this many checks.
const checks_to_settle = 10

// A busy file never settles, so it's also taken once this many checks have found it no smaller.
const checks_at_full_size = 60

data Version { stat: io.Stat, checksum: u64 }

pub type Follower {
  pub readonly path: Path,
  last_taken: Version? = none,
  last_seen: io.Stat? = none,
  still_checks: Int = 0,
  full_size_checks: Int = 0,
}

pub fn Follower.new(path: Path) -> Follower { Follower { path } }

pub type Status = up_to_date | being_rewritten

// Passes the file's contents and the time that it was written to `use`, if it has changed since
// they were last taken. A file that has only been added to is taken at once.
pub fn Follower.check<E>(edit self, use: fn([u8], Moment) fails E) -> Status {
  file = io.open(@path)
  stat = file.stat()
  @still_checks = if replace(edit @last_seen, stat) == stat { @still_checks + 1 } else { 0 }
  if @last_taken?.stat == stat { return :up_to_date }

  is_settled = @still_checks >= checks_to_settle
  if @last_taken is some(earlier) and stat.size < earlier.stat.size and not is_settled {
    return :being_rewritten
  }

  // Reading a fixed size means that a busy writer can't keep the read from finishing.
  contents = file.read_exact(0, stat.size) else fail file.error(:changed)
  if @last_taken is some(earlier) and not is_settled and not earlier.begins(contents) {
    @full_size_checks += 1
    if @full_size_checks < checks_at_full_size { return :being_rewritten }
  }

  use(contents, stat.modified.moment())
  @last_taken = Version { stat, checksum: xxh.xxh64(contents) }
  @full_size_checks = 0
  :up_to_date
}

fn Version.begins(self, contents: [u8]) -> Bool { xxh.xxh64(contents[..@stat.size]) == @checksum }
