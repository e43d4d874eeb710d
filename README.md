# emoji
A Stet package that converts between emoji and short names such as `:wave:`, turns emoticons into emoji, and rewrites text for older devices. You supply the table. A joined sequence, a flag, a keycap or an emoji with a skin tone is always one unit, and if the table doesn't list it whole, it passes through as it is.

**A name is converted wherever it stands, even inside a word or an address.** `to_emoji` turns `https://example.com/a:wave:b` into `https://example.com/a👋b`. To keep a name as text, escape it with a backslash after its first colon: `https://example.com/a:\wave:b` comes out as `https://example.com/a:wave:b`. `to_names` adds that backslash for you.

Add it to your project with `stet add PATH_TO_THIS_FOLDER chat/emoji`.

```stet
import chat/emoji { Entry, Table, Version }

fn main() {
  emojis = Table([
    Entry { sequence: "👋", aliases: ["wave", "hello"], version: Version(0, 6) },
    Entry { sequence: "👋🏽", aliases: ["wave_tone3"], version: Version(1) },
    Entry { sequence: "🙂", aliases: ["smile"], version: Version(1), emoticons: [":)"] },
  ])

  stored = emojis.to_names("👋🏽 type :wave:")
  Console.print(stored)                                   // :wave_tone3: type :\wave:
  Console.print(emojis.to_emoji(stored))                  // 👋🏽 type :wave:
  Console.print(emojis.convert_emoticons("f(x:) :)"))     // f(x:) 🙂
  Console.print(emojis.for_device("👋🏽🙂", Version(0, 6)))  // 👋:smile:
}
```

demo/main.stet follows a chat message from the keyboard to three devices.

| Call | What it does |
|-|-|
| `Table(entries)`, `Table.from_json(source)` | Checks and indexes a table. It fails on a row that's unusable or ambiguous, and says why. |
| `to_names(text)` | Replaces emoji with names. Text that would be read as a name gets a backslash, as in `:\wave:`. |
| `to_emoji(text)` | Replaces names with emoji, and removes those backslashes. |
| `convert_emoticons(text)` | Replaces each emoticon that stands between spaces or the ends of the text. Any of `.,!?)` may follow it. |
| `for_device(text, version)` | Replaces each emoji that's newer than `version` with a simpler one or its name. Show the result, but don't store it. |
| `scan(text)` | Lists every emoji, with its byte offset, and its entry if it has one. |
| `find(sequence)`, `named(alias)` | Looks up one entry. |
| `Version(13, 1)`, `Version.read("13.1")` | Makes a version. `read` returns none if the text is not one. |

## The table
In JSON it's an array of objects with these fields, as in demo/emoji.json.

| Field | What it holds |
|-|-|
| `sequence` | One whole emoji or symbol. Each skin tone needs its own entry. |
| `aliases` | One or more names, with no colon, backslash or emoji in them. All are read, and the first is written. |
| `version` | The version of Unicode Emoji in which it appeared, such as `"13.1"`. |
| `emoticons` | Optional, such as `[":)", ":-)"]`. |
| `fallback` | Optional. `{"emoji": "😕"}` picks another entry for older devices, and `"name"` always gives them the name. In Stet, write `:emoji("😕")` or `:name`. |

With no `fallback`, an emoji that's too new loses its skin tone or its last joined parts, until it's one that both the table and the device have. So 👩🏽‍🚀 tries 👩‍🚀, 👩🏽, 👩 and then its name. A flag goes straight to its name. An emoji also gets its name if its substitute would merge with the emoji beside it, as 🇬🇧 would after a stray 🇦.

## What's proved
These hold for every table and text, whenever the call returns.
- Converting to names and back with the same table restores the text exactly (proved.stet).
- A table that's accepted has no alias that means two emoji.
- A text comes through `for_device` unchanged if none of the emoji found in it is listed as too new, and a substitute that's chosen is never newer than the device. That every newer emoji is found and replaced, and the rest of such a text is kept, is only tested.
- An emoticon isn't matched if a visible ASCII character comes right before it, or if the visible ASCII that runs on from it has anything but `.,!?)`. Other scripts, and putting the emoji in the match's place, are only tested.
- No text puts one of the package's indexes out of range.

## What's only tested
- Where a sequence ends, so that it's never cut and an unknown one passes through. That's compared with Unicode's grapheme boundaries too.
- That each emoji, name and emoticon does get converted, and that nothing else is escaped.
- That an older device gets a name only where there's no substitute or it would merge with a neighbor, and that no substitute does merge.
- Which substitute is chosen, and that the search ends when fallbacks lead in a circle.
- The other checks on a table, and reading JSON.
