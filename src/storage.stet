// Keeps a document's file up to date.
import file_changes { Snapshot }
import io
import ./document { Document }

// `saved` is what the file is known to hold, and is none if there's no file yet. A save can fail
// after replacing the file, so that may hold any of the `unconfirmed` versions instead.
pub type Storage {
  pub readonly path: Path,
  saved: Frozen<Document>?,
  unconfirmed: List<Frozen<Document>> = [],
  pub readonly latest: Frozen<Document>,
  pub readonly failure: io.Error? = none,
}
  // Wording that isn't known to be in the file always comes with a failure to show.
  claim @failure is not none
    or if @saved is some(held) { held.text == @latest.text } else { @latest.text == "" }

pub fn Storage.open(path: Path) -> Storage {
  text = io.read_text(path) catch io.Error { reason: :missing, .. } {
    return Storage { path, saved: none, latest: Frozen.of(Document("")) }
  }

  opened = Frozen.of(Document(text))
  Storage { path, saved: opened, latest: opened }
}

// Saves the document, if it has changed since the last call. Sets `failure` if it can't.
pub fn Storage.update(edit self, current: Frozen<Document>) {
  claim @latest.text == current.text

  // A change has reached the disk, unless a failure says otherwise.
  claim if current.text != old @latest.text and @failure is none {
    last Snapshot.replace_if_unchanged(_, _, bytes, _) returned _ and bytes == current.text.bytes
  }

  if current.text != @latest.text { @save(current) }
}

pub fn Storage.retry(edit self) {
  claim @latest.text == old @latest.text
  claim if old @failure is not none { Snapshot.replace_if_unchanged called }
  claim if old @failure is not none and @failure is none {
    last Snapshot.replace_if_unchanged(_, _, bytes, _) returned _ and bytes == @latest.text.bytes
  }

  if @failure is not none { @save(@latest) }
}

// What someone else has written to the file meanwhile isn't overwritten.
fn Storage.save(edit self, current: Frozen<Document>) {
  @latest = current
  held = find_in_file(@path, @unconfirmed) else @saved
  expected = Snapshot { bytes: held.map(version => copy version.text.bytes) }
  expected.replace_if_unchanged(@path, current.text) catch failure {
    @failure = failure
    @unconfirmed.push(current)
    return
  }

  (@saved, @unconfirmed, @failure) = (current, [], none)
}

// The version that the file holds, if it can be read and holds one of them.
fn find_in_file(path: Path, versions: [Frozen<Document>]) -> Frozen<Document>? {
  if versions.is_empty() { return none }

  contents = io.read(path) catch _ { return none }
  versions.last_where(version => version.text.bytes == contents)
}
