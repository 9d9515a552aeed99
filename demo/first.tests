import system { FakeLog, FakeStdout }

const readme: [u8] = embed "../README.md"
const source: [u8] = embed "first.stet"

test "README.md shows this program, and just what it prints" {
  var stdout = FakeStdout.new()
  _ = with Console = edit stdout, Log = FakeLog.new() { main() }
  as_imported = source.utf8_lossy().replace("import addup", "import local/addup")
  expect readme.contains("```stet\n{as_imported}```\n```text\n{stdout.out.utf8_lossy()}```")
}
