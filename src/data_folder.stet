// The folder where the tree is kept. It holds one file, which each save replaces whole, so a crash
// leaves either the old tree or the new one.
import bytes
import crc
import io
import ./colony { Colony }
import ./snapshot { Snapshot }

const file_name = "tree"
const checksum_size = 4

// A server that was just killed may take a moment to let go of the folder.
const max_lock_wait = 1s

// No other server can open the folder until this is dropped.
pub type DataFolder { folder: io.Folder, lock: io.Lock }

pub type Unusable = in_use | damaged | breaks_rules

pub Unusable is Shown {
  fn text(self) -> LogLine {
    match self {
      :in_use => "another server is using the folder"
      :damaged => "the tree in it is damaged"
      :breaks_rules => "the tree in it breaks the game's rules"
    }
  }
}

// Makes the folder if it's missing.
pub fn open(path: Path) -> DataFolder {
  folder = io.Folder.open_or_create(path)
  lock = folder.lock(max_lock_wait) catch io.Error { reason: :busy, .. } { fail Unusable.in_use }
  DataFolder { folder, lock }
}

// Returns the tree that was kept, or a bare one in a new folder.
pub fn DataFolder.load(self) -> Colony {
  // **A start never replaces a tree** with any other, even one that it can't read.
  claim before DataFolder.save(_, tree) {
    last DataFolder.read returned found and (found is none or found == tree)
  }

  kept = @read() else Snapshot.of(Colony(Clock.monotonic()))
  if kept.restore(Clock.monotonic()) is none { fail Unusable.breaks_rules }

  // This shows that the folder can be written, and that the tree is on the disk even if the last
  // server was killed before it could sync. The tree's time only starts after that.
  @save(kept)
  kept.restore(Clock.monotonic()) else panic("it was just restored")
}

fn DataFolder.read(self) -> Snapshot? {
  contents = @folder.read(file_name) catch io.Error { reason: :missing, .. } { return none }
  tree = unseal(contents) else fail Unusable.damaged
  tree
}

// Once this returns, the tree will outlast a power cut.
pub fn DataFolder.save(self, tree: Snapshot) { @folder.save(file_name, seal(tree)) }

fn seal(tree: Snapshot) -> List<u8> {
  body = bytes.encode(tree)
  concat([crc.crc32c(0, body).be_bytes(), body])
}

fn unseal(contents: [u8]) -> Snapshot? {
  checksum = try contents.be32(0)
  body = contents[checksum_size..]
  if crc.crc32c(0, body) == checksum { bytes.try_decode<Snapshot>(body) } else { none }
}

pub proof fn a_save_reads_back(tree: Snapshot) { claim unseal(seal(tree)) == tree }
