// Tells whether the input has changed.
import codec
import io
import sha256
import system

// The time is here because an input that was edited and put back has its old hash, though the
// importer may have read the edit.
pub data Fingerprint { size: Size, modified: system.FileTime, sha256: Text }

pub data InputChanged {}

pub fn of(file: io.File) -> Fingerprint {
  var hash = sha256.Sha256.new()
  file.read_with(chunk => hash.add(chunk))

  // This comes after the read, so that it shows a change to a part that had been hashed already.
  stat = file.stat()
  Fingerprint { size: hash.size(), modified: stat.modified, sha256: codec.hex(hash.digest()) }
}

// Fails if the size or the time shows a change. It reads nothing, so it's quick.
pub fn check_stat(file: io.File, original: Fingerprint) {
  stat = file.stat()
  if stat.size != original.size or stat.modified != original.modified { fail InputChanged {} }
}

pub fn check_contents(file: io.File, original: Fingerprint) {
  claim if succeeds { last of returned now and now == original }

  if of(file) != original { fail InputChanged {} }
}
