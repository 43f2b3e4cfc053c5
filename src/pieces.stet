// The pieces' bytes, each in a file that's named by its digest.
import codec
import file_details
import io
import sha256
import ./names { Digest }

pub const max_piece_size = 8 << 20

pub type Folder { path: Path }

pub fn open(path: Path) -> Folder {
  claim never uses files except [io.make_folders]

  io.make_folders(path)
  Folder { path }
}

// Shows that a piece was checked against its digest, and is in its file.
pub check Saved { pub digest: Digest }

// Returns none, and saves nothing, if the bytes don't match the digest.
pub fn Folder.save(self, digest: Digest, bytes: [u8]) -> Saved? {
  claim before io.save(path, written, durable) {
    sha256.sha256(written) == digest and path == @path_of(digest) and durable
  }

  claim if succeeds { (result is not none) == (sha256.sha256(bytes) == digest) }
  claim if succeeds and result is some(saved) { saved.digest == digest and io.save returned _ }
  claim never uses files except [io.save, Folder.make_again]

  if sha256.sha256(bytes) != digest { return none }
  io.save(@path_of(digest), bytes) catch e {
    if e.reason is not :missing { fail e }
    @make_again()
    io.save(@path_of(digest), bytes)
  }

  Saved { digest }
}

// Makes the folder after it has been removed, but not the data folder above it. Without that, the
// store is gone too, and a piece mustn't be confirmed.
fn Folder.make_again(self) {
  claim never uses files except [file_details.make_folder, io.sync_parent]

  file_details.make_folder(@path, 0o700, durable: false) catch e {
    if e.reason is not :exists { fail e }  // Another pull may have just made it.
  }

  io.sync_parent(@path)
}

// Returns none if the file has been damaged or lost since it was saved.
pub fn Folder.load(self, digest: Digest) -> (List<u8>, Saved)? {
  claim if succeeds and result is some((loaded, saved)) {
    sha256.sha256(loaded) == digest and saved.digest == digest
  }

  // A sound file is never taken for a bad one.
  claim before io.read(path, max_bytes) { path == @path_of(digest) and max_bytes >= 8 << 20 }
  claim if succeeds and result is none {
    (any io.read failed problem { problem.reason is :too_large | :missing })
      or any io.read returned contents { sha256.sha256(contents) != digest }
  }

  claim never uses files except [io.read]

  bytes = io.read(@path_of(digest), max_piece_size) catch e {
    if e.reason is :too_large | :missing { return none }
    fail e
  }

  if sha256.sha256(bytes) == digest { (bytes, Saved { digest }) } else { none }
}

// This doesn't read the file, so it can't tell whether it has changed.
pub fn Folder.is_missing(self, digest: Digest) -> Bool {
  claim before io.stat(path) { path == @path_of(digest) }
  claim if succeeds { last io.stat returned found and result == (found is none) }
  claim never uses files except [io.stat]

  io.stat(@path_of(digest)) is none
}

// Returns 0 if the file is missing.
pub fn Folder.size_of(self, digest: Digest) -> Int {
  claim never uses files except [io.stat_no_follow]

  io.stat_no_follow(@path_of(digest))?.size else 0
}

// Returns the size of the file that was removed. A power cut may bring it back, until `sync`.
pub fn Folder.remove(self, digest: Digest) -> Int {
  claim before io.remove(path, _) { path == @path_of(digest) }
  claim never uses files except [Folder.size_of, io.remove]

  size = @size_of(digest)
  io.remove(@path_of(digest), durable: false)
  size
}

pub fn Folder.sync(self) {
  claim never uses files except [io.sync]

  io.sync(@path)
}

fn Folder.path_of(self, digest: Digest) -> Path { "{@path}/{codec.hex(digest)}" }
