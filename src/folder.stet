// Keeps the output folder up to date, without touching what people have put there themselves.
import file_details
import io
import ./outputs { Output, mark }

// A file that wasn't generated has the name of one that has to be.
pub data InTheWay { name: Text }

// Saves the outputs, and removes the queries of reports that no longer exist, which would go on
// giving numbers by old definitions. Returns the names of those.
pub fn update(folder: Path, wanted: [Output]) -> List<Text> {
  claim never uses files except [files.read, io.make_folders, io.lock, io.save, io.remove]
  claim before io.remove(target, _) { last is_generated(path: target) returned true }
  claim before io.save(target, _) {
    last io.exists(target) returned false or last is_generated(path: target) returned true
  }

  io.make_folders(folder)
  _lock = io.lock("{folder}/")

  // This first pass means that a file in the way stops the build before it changes anything.
  for output in wanted { require_replaceable("{folder}/{output.name}", output.name) }
  for output in wanted { save(folder, output) }

  names = Set.of(wanted.map(output => output.name))
  var removed = List<Text>()
  for name in io.list_names(folder) {
    if name.ends_with(".sql") and not names.has(name) and remove_if_generated(folder, name) {
      removed.push(name)
    }
  }

  removed
}

fn save(folder: Path, output: Output) {
  path: Path = "{folder}/{output.name}"
  require_replaceable(path, output.name)
  io.save(path, output.text)
}

fn require_replaceable(path: Path, name: Str) {
  if io.exists(path) and not is_generated(path, name) { fail InTheWay { name } }
}

fn remove_if_generated(folder: Path, name: Str) -> Bool {
  path: Path = "{folder}/{name}"
  if not is_generated(path, name) { return false }
  io.remove(path)
  true
}

fn is_generated(path: Path, name: Str) -> Bool {
  // The tool makes no symbolic links, so it doesn't own one that leads to a generated file.
  if file_details.metadata(path, follow: false)?.kind != :file { return false }
  expected = mark(name)
  io.open(path).read_exact(0, expected.size) is some(start) and start == expected.bytes
}
