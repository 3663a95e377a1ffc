import system { FakeDisk }

with Fs, Disk, FileInfo, FileControl = FakeDisk.new()

test "a plan reads back as it was saved" (plan: Plan) {
  var saver = Saver.new(none)
  saver.save("wall.json", plan)
  expect saver.is_saved(plan) and json.decode_saved<Plan>(io.read("wall.json")) == plan
}

test "a file that has appeared since the start is left alone" {
  io.save("wall.json", "shopping list")
  var saver = Saver.new(none)
  expect saver.save("wall.json", Plan.new(:metric)) fails Refusal { .. }
  expect io.read_text("wall.json") == "shopping list"
}

test "a save that failed halfway isn't taken for someone else's change" {
  var plan = Plan.new(:metric), saver = Saver.new(none)
  simulate(() => saver.save("wall.json", plan) catch _ {})
  plan.wall.width = 5000
  saver.save("wall.json", plan)
  expect load("wall.json") == plan
}
