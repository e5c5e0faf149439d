// The ledger's file: a header, and then the entries of every run, in order.
//
// The header says where the entries end, and has their checksum. It's rewritten only once new
// entries are on the disk, so they count all together or not at all. Whatever a crash leaves past
// that end is ignored, and anything wrong before it is damage. This relies on the disk to write the
// header, which is within one sector, whole or not at all.
import bytes
import crc
import io
import ./history { Entry, History }

const magic: [u8] = "intake ledger 1\n"
const header_size = magic.size + 8 + 4

pub type Problem = disk(io.Error) | in_use | not_a_ledger | damaged

pub fn Problem.reason(self) -> Text {
  match self {
    :disk(error) => "{error.reason}"
    :in_use => "in use by another run"
    :not_a_ledger => "not a ledger"
    :damaged => "damaged"
  }
}

data Header { end: Size = header_size, checksum: u32 = 0 }

fn Header.encode(self) -> List<u8> { concat([magic, u64(@end).be_bytes(), @checksum.be_bytes()]) }

// No other run can open the file until this is dropped.
pub type Ledger {
  file: io.File,
  header: Header,
  original: Header,           // as this run found it
  open_publishes: Int = 0,    // this run's `publishing` entries that no `unpublished` has undone
  has_changed: Bool = false,  // whether this run has recorded any other kind
}

// Creates the ledger if it's absent, and otherwise changes none of its bytes.
pub fn open(path: Path) -> (Ledger, History) fails Problem {
  open_and_read(path) catch io.Error(error) { fail problem_of(error) }
}

type Abandoned {}

// Whether `open` would create the ledger. It creates none itself, but fails if none could be.
pub fn would_create(path: Path) -> Bool fails Problem {
  {
    if io.exists(path) { return false }

    // An abandoned save makes a helper file beside the path, and removes it again.
    io.save_with(path, _ => fail Abandoned {}) catch Abandoned(_) {}
    true
  } catch error {
    fail problem_of(error)
  }
}

fn problem_of(error: io.Error) -> Problem {
  if error.reason is :busy { :in_use } else { :disk(error) }
}

fn open_and_read(path: Path) -> (Ledger, History) {
  // A new file appears whole, and none is ever replaced, so all runs lock the same one.
  if not io.exists(path) {
    io.save_new(path, Header {}.encode(), wait: 0s) catch io.Error { reason: :exists, .. } {}
  }

  file = io.open_to_write(path, create: false)

  // Reading a pipe or a terminal could wait forever.
  if file.stat().kind is not :file { fail Problem.not_a_ledger }
  file.lock(wait: 0s)
  header = read_header(file)
  history = read_history(file, header)

  // The last run may have ended before its header or the file's name reached the disk. This also
  // shows that the file can be written.
  write_header(file, header)
  io.sync_parent(path)
  (Ledger { file, header, original: header }, history)
}

fn read_header(file: io.File) -> Header {
  start = file.read_exact(0, header_size) else fail Problem.not_a_ledger
  fields = start.strip_prefix(magic) else fail Problem.not_a_ledger
  decode_header(fields) else fail Problem.damaged
}

fn decode_header(fields: [u8]) -> Header? {
  Header { end: try Size.of(try fields.be64(0)), checksum: try fields.be32(8) }
}

fn read_history(file: io.File, header: Header) -> History {
  if not (header_size <= header.end <= file.size()) { fail Problem.damaged }
  body = file.read_exact(header_size, header.end - header_size) else fail Problem.damaged
  if crc.crc32c(0, body) != header.checksum { fail Problem.damaged }

  var history = History.new(), at = 0
  while at < body.size {
    entry = bytes.try_decode_at<Entry>(body, edit at) else fail Problem.damaged
    if not history.apply(entry) { fail Problem.damaged }
  }

  history
}

fn write_header(file: io.File, header: Header) {
  file.write_at(0, header.encode())
  file.sync()
}

// Returns once the entries would survive a loss of power. If it fails, the ledger has all of them
// or none, and nothing more may be recorded.
pub fn Ledger.record(edit self, entries: [Entry]) fails io.Error {
  for entry in entries {
    match entry {
      :publishing(_) => @open_publishes += 1
      :unpublished(_) => @open_publishes -= 1
      else => @has_changed = true
    }
  }

  if @has_changed or @open_publishes > 0 { @append(entries) } else { @rewind() }
}

fn Ledger.append(edit self, entries: [Entry]) {
  var added = List<u8>()
  for entry in entries { bytes.encode_to(entry, edit added) }

  @cut_tail()
  @file.write_at(@header.end, added)
  @file.sync()
  @header = Header { end: @header.end + added.size, checksum: crc.crc32c(@header.checksum, added) }
  write_header(@file, @header)
}

// Drops this run's entries, which cancel out. Otherwise a register whose publishing fails in every
// run would keep growing the ledger.
fn Ledger.rewind(edit self) {
  @header = @original
  write_header(@file, @header)
  @cut_tail()
}

// Writing over what's past the end isn't enough, since a block whose sync failed can stay lost.
fn Ledger.cut_tail(self) {
  if @file.size() > @header.end { @file.resize(@header.end) }
}
