// Tells whether the input, or a run's part of the output, has changed.
import codec
import io
import sha256
import system

// The time is here because an input that was edited and put back has its old hash, though the
// importer may have read the edit.
pub data Fingerprint { size: Size, modified: system.FileTime, sha256: Text }

pub data InputChanged {}

pub fn of(file: io.File) -> Fingerprint {
  var hash = sha256.Sha256.new()
  file.read_with(chunk => hash.add(chunk))

  // This comes after the read, so that it shows a change to a part that had been hashed already.
  stat = file.stat()
  Fingerprint { size: hash.size(), modified: stat.modified, sha256: codec.hex(hash.digest()) }
}

// Whether the size and the time show no change. That takes no reading, so it's quick.
pub fn Fingerprint.fits(self, stat: system.Stat) -> Bool {
  stat.size == @size and stat.modified == @modified
}

pub fn check_contents(file: io.File, original: Fingerprint) {
  claim if succeeds { last of returned now and now == original }

  if of(file) != original { fail InputChanged {} }
}

// Covers as much as the file has between the two offsets.
pub fn sha256_between(file: io.File, from: Size, to: Size) -> Text {
  var hash = sha256.Sha256.new()
  file.read_with(from, max(to - from, 0), chunk => hash.add(chunk))
  codec.hex(hash.digest())
}
