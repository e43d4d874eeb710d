// A program that uses the package. It follows one chat message from the keyboard to the database,
// and from there to three devices. Its table has no row for a skin tone, since `tones` gives those.
import emoji { Table, Version }

const table_json: [u8] = embed "emoji.json"

fn main() {
  emojis = Table.from_json(table_json)

  typed =
    `:hello: :astronaut::skin-tone-4: at 🇺🇳 12:30 🫤 ` + `see http://example.com :) or type :\wave:`
  message = emojis.to_emoji(emojis.convert_emoticons(typed))
  Console.print("sent:   {message}")

  stored = emojis.to_names(message)
  Console.print("stored: {stored}")

  loaded = emojis.to_emoji(stored)
  for device in [Version(15, 1), Version(3), Version(0, 6)] {
    Console.print("{"{device}:".pad_end(7)} {emojis.for_device(loaded, device)}")
  }
}
