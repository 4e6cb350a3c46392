import system { FakeLog, FakeStdout }

test "the demo prints each statement with its line and its values" {
  var stdout = FakeStdout.new()
  code = with Console = edit stdout, Log = FakeLog.new() { main() }
  expect code == 0
  expect stdout.out.utf8_lossy().lines() == [
    "-- line 2, values []",
    "CREATE FUNCTION greet(name text) RETURNS text AS $$",
    "  SELECT 'Hello; ' || name;",
    "$$ LANGUAGE sql",
    "-- line 6, values [250, 4, 8]",
    "UPDATE orders SET note = ':unchanged', total = $1::numeric",
    "WHERE id IN ($2, $3)",
  ]
}
