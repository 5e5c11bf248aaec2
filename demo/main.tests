import system { FakeLog, FakeStdout }

test "the demo restores the recipe" {
  var stdout = FakeStdout.new()
  code = with Console = edit stdout, Log = FakeLog.new() { main() }
  expect code == 0
  expect stdout.out.utf8_lossy().trim_end() == """
    Fault: 6's previous item is 5, which is missing
    Fault: several items have 2 as their previous item: 3, 8
    Chain: [1, 2, 3, 4]
    Chain: [6, 7]
    Chain: [8]
    1. Weigh the flour
    2. Stir in water and yeast
    3. Add the salt
    4. Knead
    5. Let it rise
    6. Bake
    7. Let it cool
    Repair: change 3's previous item from 2 to 8
    Repair: change 6's previous item from 5 to 4
    Faults left: 0
    """
}
