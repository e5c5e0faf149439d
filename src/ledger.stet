// The ledger's file: a header, and then the entries of every run, in order.
//
// The header says where the entries end, and has their checksum. It's rewritten only once new
// entries are on the disk, so they count all together or not at all. Whatever a crash leaves past
// that end is ignored, and anything wrong before it is damage. This relies on the disk to write the
// header, which is within one sector, whole or not at all.
//
// The lock only keeps out other runs. Any other program can move the file or write over it, so each
// change to it comes straight after confirming that it's still this run's ledger.
import bytes
import crc
import io
import system { Setting }
import ./history { Entry, History }

const magic: [u8] = "intake ledger 1\n"
const header_size = magic.size + 8 + 4

// `name` is FILE as the command line gave it.
pub data Problem { name: Text, reason: Reason }

pub type Reason = disk(io.Error) | in_use | not_a_ledger | damaged | lost

pub fn Reason.message(self) -> Text {
  match self {
    :disk(error) => "{error.reason}"
    :in_use => "in use by another run"
    :not_a_ledger => "not a ledger"
    :damaged => "damaged"
    :lost => "moved, removed, replaced or written over during the run"
  }
}

data Header { end: Size = header_size, checksum: u32 = 0 }

fn Header.encode(self) -> List<u8> { concat([magic, u64(@end).be_bytes(), @checksum.be_bytes()]) }

// The headers that the file may have: the last that was synced, and any written since.
type PossibleHeaders { last_synced: Header = Header {}, unsynced: List<Header> = [] }

// They're in a port so that any task can confirm the ledger while another is waiting for a sync. A
// program has only one ledger open at a time.
shared port Headers = PossibleHeaders { synced, all, note_write, note_sync }

default Headers = PossibleHeaders {}

fn PossibleHeaders.synced(self) -> Header { @last_synced }

fn PossibleHeaders.all(self) -> List<Header> { @unsynced + [@last_synced] }

fn PossibleHeaders.note_write(edit self, header: Header) { @unsynced.push(header) }

fn PossibleHeaders.note_sync(edit self, header: Header) {
  @last_synced = header
  @unsynced.clear()
}

// Where a run opened its ledger, and which file was there. It never changes.
pub type Location { name: Text, path: Path, identity: io.Stat }

fn Location.problem(self, take reason: Reason) -> Problem { Problem { name: @name, reason } }

// No other run can open the file until this is closed.
pub unique type Ledger {
  file: io.File,
  // Syncs go through this handle, which only reads. One that writes would complain on standard
  // error if the file were removed during a sync.
  syncer: io.File,
  pub readonly location: Location,
  original: Header,  // as this run found it
} must finish

pub fn Ledger.close(take self) {
  Ledger { file, syncer, .. } = take self
  close_quietly(syncer)
  close_quietly(file)
}

// A file that's just dropped complains on standard error if closing fails. But that loses nothing
// here, since only what has been synced counts as recorded.
fn close_quietly(take file: io.File) {
  file.close() catch _ {}
}

// Opening

// Creates the ledger if it's absent, and otherwise changes none of its bytes.
pub fn open(name: Setting) -> (Ledger, History) fails Problem {
  path: Path = "{name}"
  while_opening(name, () => {
    create_if_absent(path)
    var (ledger, history) = load(name, path)
    ledger.make_durable() catch e {
      ledger.close()
      fail e
    }

    (ledger, history)
  })
}

type Abandoned {}

// Whether `open` would create the ledger. It creates none itself, but fails if none could be.
pub fn would_create(name: Setting) -> Bool fails Problem {
  path: Path = "{name}"
  while_opening(name, () => {
    if io.exists(path) { return false }

    // An abandoned save makes a helper file beside the path, and removes it again.
    io.save_with(path, _ => fail Abandoned {}) catch Abandoned(_) {}
    true
  })
}

// Turns any failure of the work into a problem. A file that's busy is in use by another run.
fn while_opening<T: Any>(name: Str, work: fn() -> T fails Problem | Reason | io.Error) -> T
    fails Problem {
  work() catch e {
    match e {
      Problem(problem) => fail problem
      Reason(reason) => fail Problem { name, reason }
      io.Error(error) => fail Problem {
        name,
        reason: if error.reason is :busy { :in_use } else { :disk(error) },
      }
    }
  }
}

// A new file appears whole, and none is ever replaced, so all runs lock the same one.
fn create_if_absent(path: Path) {
  if io.exists(path) { return }
  io.save_new(path, Header {}.encode(), wait: 0s) catch io.Error { reason: :exists, .. } {}
}

// Takes the file for this run and reads it, without writing to it.
fn load(name: Str, path: Path) -> (Ledger, History) {
  file = io.open_to_write(path, create: false)
  {
    location = Location { name, path, identity: identify(file) }
    file.lock(wait: 0s)
    original = read_header(file)
    history = read_history(file, original)
    syncer = io.open(path)
    Headers.note_sync(original)
    (Ledger { file, syncer, location, original }, history)
  } catch e {
    close_quietly(file)
    fail e
  }
}

// The last run may have ended before its header or the file's name reached the disk. This also
// shows that the file can be written, and that the path still led to it for the syncer.
fn Ledger.make_durable(edit self) {
  @write_header(@original)
  io.sync_parent(@location.path)
}

// Refuses all but an ordinary file, since reading a pipe or a terminal could wait forever.
fn identify(file: io.File) -> io.Stat {
  identity = file.stat()
  if identity.kind is not :file { fail Reason.not_a_ledger }
  identity
}

fn read_header(file: io.File) -> Header {
  start = file.read_exact(0, header_size) else fail Reason.not_a_ledger
  fields = start.strip_prefix(magic) else fail Reason.not_a_ledger
  decode_header(fields) else fail Reason.damaged
}

fn decode_header(fields: [u8]) -> Header? {
  Header { end: try Size.of(try fields.be64(0)), checksum: try fields.be32(8) }
}

fn read_history(file: io.File, header: Header) -> History {
  if not (header_size <= header.end <= file.size()) { fail Reason.damaged }
  body = file.read_exact(header_size, header.end - header_size) else fail Reason.damaged
  if crc.crc32c(0, body) != header.checksum { fail Reason.damaged }

  var history = History.new(), at = 0
  while at < body.size {
    entry = bytes.try_decode_at<Entry>(body, edit at) else fail Reason.damaged
    if not history.apply(entry) { fail Reason.damaged }
  }

  history
}

// Writing

// Returns once the entries would survive a loss of power. If it fails, the ledger has all of them
// or none.
pub fn Ledger.append(edit self, entries: [Entry]) fails Problem {
  var added = List<u8>()
  for entry in entries { bytes.encode_to(entry, edit added) }
  Header { end, checksum } = Headers.synced()

  @cut_tail()
  {
    @write_entries(end, added)
    @write_header(Header { end: end + added.size, checksum: crc.crc32c(checksum, added) })
  } catch io.Error(error) {
    fail @location.problem(:disk(error))
  }
}

// Drops all that this run has appended, at once. Their bytes stay until `cut_tail`.
pub fn Ledger.roll_back(edit self) fails Problem {
  @write_header(@original) catch io.Error(error) { fail @location.problem(:disk(error)) }
}

// Removes what's past the end. Writing over it isn't enough, since a block whose sync failed can
// stay lost.
pub fn Ledger.cut_tail(edit self) fails Problem {
  end = Headers.synced().end
  {
    if @file.size() <= end { return }
    @location.confirm()
    @file.resize(end)
  } catch io.Error(error) {
    fail @location.problem(:disk(error))
  }
}

// Undoes a change that failed. No other change may follow a failure until this has succeeded.
pub fn Ledger.recover(edit self) fails Problem {
  {
    // Once a sync has failed, so does every other through that handle.
    @location.confirm()
    close_quietly(replace(edit @syncer, io.open(@location.path)))
    @write_header(Headers.synced())
  } catch io.Error(error) {
    fail @location.problem(:disk(error))
  }
}

fn Ledger.write_entries(edit self, at: Size, encoded: [u8]) {
  @location.confirm()
  @file.write_at(at, encoded)
  @syncer.sync()

  // A copy from just before has the same header, so `confirm` wouldn't show that it was put back.
  if @file.read_exact(at, encoded.size) != encoded { fail @location.problem(:lost) }
}

fn Ledger.write_header(edit self, header: Header) {
  @location.confirm()
  Headers.note_write(header)
  @file.write_at(0, header.encode())
  @syncer.sync()
  Headers.note_sync(header)
}

// Confirming that the file is still this run's ledger (R20)

// Fails unless the path still leads to that ledger. This doesn't wait, or read the entries.
pub fn Location.confirm(self) fails Problem {
  is_there = @is_there() catch error { fail @problem(:disk(error)) }
  if not is_there { fail @problem(:lost) }
}

fn Location.is_there(self) -> Bool {
  found = io.stat(@path) else return false
  headers = Headers.all()
  if not found.is_same_file(@identity) or headers.any(it => it.end > found.size) { return false }

  file = io.open(@path)
  start = file.read_exact(0, header_size) catch error {
    close_quietly(file)
    fail error
  }

  close_quietly(file)
  headers.any(it => start == it.encode())
}

// Fails unless the path leads to all that has been recorded. It reads it all, so it's for a run's
// end.
pub fn Ledger.confirm_whole(self) fails Problem {
  header = Headers.synced()
  var checksum: u32 = 0
  @file.read_with(at: header_size, max_bytes: header.end - header_size, piece => {
    checksum = crc.crc32c(checksum, piece)
  }) catch error {
    fail @location.problem(:disk(error))
  }

  if checksum != header.checksum { fail @location.problem(:lost) }
  @location.confirm()
}
