import system { FakeLog, FakeStdout }

test "the message is stored as names, and shown on each device" {
  var stdout = FakeStdout.new()
  code = with Console = edit stdout, Log = FakeLog.new() { main() }
  expect code == 0

  link = "see http://example.com"
  expect stdout.out.utf8_lossy().lines() == [
    "sent:   👋 👩🏽\u{200d}🚀 at 🇺🇳 12:30 🫤 {link} 🙂 or type :wave:",
    "stored: :wave: :astronaut::skin-tone-4: at :united_nations: 12:30 :unsure: {link} :smile: or type :\\wave:",
    "15.1:   👋 👩🏽\u{200d}🚀 at 🇺🇳 12:30 🫤 {link} 🙂 or type :wave:",
    "3.0:    👋 👩🏽 at :united_nations: 12:30 😕 {link} 🙂 or type :wave:",
    "0.6:    👋 👩 at :united_nations: 12:30 :unsure: {link} :smile: or type :wave:",
  ]
}
