# emoji
This Stet package is for a chat system that stores emoji as names, such as `:wave:`, and shows them on devices of different ages. It turns what people type into emoji, turns those into names for storing, and reads them back exactly. When a device is too old for an emoji, it sends a simpler one or the name in its place.

You supply a table of the emoji that your system knows, with their names and the version in which each appeared.

## From the keyboard to an older device
Make a project, and add this package to it.

```sh
stet new chat tool empty
cd chat
stet add PATH_TO_THIS_FOLDER chat/emoji
```

Save this table as src/emoji.json.

```json
[
  {"sequence": "👋", "aliases": ["wave", "hello"], "version": "0.6", "tones": "1.0"},
  {"sequence": "😃", "aliases": ["smiley"], "version": "0.6", "emoticons": [":D"]},
  {"sequence": "🥳", "aliases": ["party"], "version": "11.0"}
]
```

Replace src/main.stet with this program.

```stet
import chat/emoji { Table, Version }

const table_json: [u8] = embed "emoji.json"

fn main() {
  emojis = Table.from_json(table_json)

  typed = "Hi 👋🏽 we won :party: :D"
  message = emojis.to_emoji(emojis.convert_emoticons(typed))
  Console.print("message:    {message}")

  stored = emojis.to_names(message)  // This is the text to keep in your database.
  Console.print("stored:     {stored}")

  loaded = emojis.to_emoji(stored)
  Console.print("read back:  {loaded}")

  shown = emojis.for_device(loaded, Version(0, 6))
  Console.print("old device: {shown}")
}
```

Now `stet run` prints this.

```text
message:    Hi 👋🏽 we won 🥳 😃
stored:     Hi :wave::skin-tone-4: we won :party: :smiley:
read back:  Hi 👋🏽 we won 🥳 😃
old device: Hi 👋 we won :party: 😃
```

The calls come in this order.
1. **When your program starts,** load the table once, and use it for every message.
2. **When someone sends a message,** call `convert_emoticons` and then `to_emoji` on what they typed. Leave out the first if typed emoticons should stay as text, and the second if typed names should. Both can change text that wasn't meant that way, as Limits shows.
3. **To store the message,** call `to_names`, and store its result. That's the only result that's sure to be read back exactly.
4. **To read it back,** call `to_emoji` once on the stored text, with the same table.
5. **To show it,** call `for_device` on what you read back, with the newest version of Unicode Emoji that the reader's device has. Don't store that result, since it loses detail and nothing in it is escaped.

demo/main.stet follows a longer message to three devices. These are all of the calls.

| Call | What it does |
|-|-|
| `Table(entries)`, `Table.from_json(source)` | Checks and indexes a table. It fails on a row that's unusable or ambiguous, or on a clash, and says why. |
| `convert_emoticons(text)` | Replaces emoticons with emoji. |
| `to_emoji(text)` | Replaces names with emoji, and removes the escapes that `to_names` adds. |
| `to_names(text)` | Replaces emoji with names, and escapes text that would be read as a name. |
| `for_device(text, version)` | Replaces each emoji that's newer than `version` with a substitute or its name. |
| `scan(text)` | Lists the emoji in a text, each with its byte offset, its entry if it has one, and its origin if it's a toned form. |
| `find(sequence)`, `named(alias)` | Looks up one entry. `named` reads capitals as `to_emoji` does. |
| `origin_of(sequence)` | Looks up a toned form's tone, and the entry that it comes from. |
| `Version(13, 1)`, `Version.read("13.1")` | Makes a version. `read` returns none if the text is not one. |

## The rules
### The table
In JSON, a table is one array of objects with these fields. It may be empty, and may follow a byte-order mark.

| Field | What it holds |
|-|-|
| `sequence` | One whole emoji or symbol, with no plain text in it. See Whole emoji, below. |
| `aliases` | One or more names, with no colon, backslash, emoji or symbol such as `°` or `™` in them. |
| `version` | The version of Unicode Emoji in which it appeared, such as `"13.1"`. |
| `emoticons` | Optional, such as `[":)", ":-)"]`. |
| `fallback` | Optional. `{"emoji": "😕"}` picks another entry for older devices, and `"name"` always gives them the name. In Stet, write `:emoji("😕")` or `:name`. |
| `tones` | Optional. The version in which its skin tones appeared, such as `"1.0"`. See Skin tones, below. |

### Whole emoji
A joined sequence, a flag, a keycap or an emoji with a skin tone is always one unit. If the table doesn't give it whole, by a row or by a row's `tones`, it passes through as it is, even if the table has its parts.

An emoji never ends before a skin tone, a joiner, an emoji selector (U+FE0F), a text selector (U+FE0E), a keycap's frame or a flag's tag. Nor does it end between a joiner and the emoji that it joins, or between the two letters of a flag. An accent or a stray joiner stays with it too, and makes it unknown. It does end before `ﾟ` (U+FF9F), `ﾞ` (U+FF9E) and the non-joiner (U+200C), which are plain text.

Keyboards differ in where they put the invisible U+FE0F. Sequences that differ in nothing else are *spellings* of one emoji. `find`, `scan` and `for_device` take a spelling that isn't listed for the newest one that is. The exception is a *text sign*, such as a bare `©` or `❤`, which is plain text unless the table lists it that way. `scan` leaves out only such a sign, and lists every other emoji once, in order, whether it's known or not.

### Names
`to_names` replaces each emoji that's spelled as in the table with its first alias, between colons, and copies all the rest. `to_emoji` reads every alias as its own row's emoji, and leaves any other word as it is. It goes from left to right, so of two names that share a colon, only the first is converted: `:wave:hello:` becomes `👋hello:`.

**A name is converted wherever it stands, even inside a word or an address.** `to_emoji` turns `https://example.com/a:wave:b` into `https://example.com/a👋b`. To keep a name as text, escape it with a backslash after its first colon: `https://example.com/a:\wave:b` comes out as `https://example.com/a:wave:b`.

`to_names` adds that backslash for you, but only to text that could be read as a name or a skin tone's suffix, or as one that's already escaped. So converting to names and back with the same table restores the text exactly.

### Capitals
In a name, and in a toned name's suffix, the letters A to Z count the same as a to z. So `:Wave:` and `:WAVE:` are 👋, and `named("ok_hand")` finds the alias `OK_hand`. **Every other character has to match exactly,** so `Ç` isn't `ç`. So does an emoticon, since `:D` and `:d` are different faces.

If two emoji have aliases that differ only in those capitals, these aliases are read only as the table spells them. With `OK` for 🆗 and `ok` for 🙆, `:Ok:` is plain text.

A name is written as the table spells it, and text that isn't converted keeps its capitals. `to_names` escapes a name in any capitals that would be read, as in `:\Wave:`.

### Skin tones
An entry with `tones` also stands for five *toned forms*. Tones 2 to 6 are 🏻, 🏼, 🏽, 🏾 and 🏿. The tone goes after the sequence's first character, and takes the place of a U+FE0F there.

A *toned name* is any of the entry's names, directly followed by one suffix, from `:skin-tone-2:` to `:skin-tone-6:`. It's read as the toned form, and a toned form that's spelled exactly is written that way, with the first alias. Anywhere else a suffix is plain text, unless the table has it as an alias. Text that would be read as a suffix is escaped as a name is.

| Text | As names, if 👋 has `tones` and 👍 doesn't |
|-|-|
| `👋🏽` | `:wave::skin-tone-4:` |
| `👋:skin-tone-4:` | `:wave::\skin-tone-4:` |
| `👍:skin-tone-4:` | `:+1::skin-tone-4:` |

In all else a toned form counts as a row at the end of the table, with `tones` as its version, and no emoticon or fallback of its own. So it's found with more or fewer U+FE0F, it's simplified for an older device, and it can be a substitute or a fallback. A device that needs a name gets the entry's first alias, with no suffix.

`find`, and a scan's `entry`, give that row, so its `version` is the toned form's own. `origin_of`, and a scan's `origin`, give an `Origin`, whose `base` is the entry that it comes from, and whose `tone` is from 2 to 6.

If the table also lists a toned form, spelled exactly, that row's name, version and fallback win. The toned name is still read, and the form still has its origin.

A table that uses `tones`, and no other, is refused in these cases.

| Error | Cause |
|-|-|
| `:tones_too_old(sequence)` | An entry's `tones` is older than its `version`. |
| `:cannot_take_tones(sequence)` | An entry with `tones` begins with a keycap or a flag letter, or has a skin tone already. Beyond that, the table is trusted on which emoji take tones. |
| `:repeated_toned_form(form)` | Two entries would give the same toned form, as ✌ would with and without U+FE0F. |
| `:reserved_alias(alias)` | One of `skin-tone-2` to `skin-tone-6`, in any capitals, is an alias of anything but that very tone, listed by itself. |
| `:clash(alias, emoticon)` | A toned name that's made from `alias` clashes with an emoticon, as below. |

### Emoticons
`convert_emoticons` goes from left to right, replaces the longest emoticon that stands alone with its own row's emoji, and copies all the rest. In any script, *standing alone* means that whitespace or the start of the text comes before it, and only `.,!?)` come between it and the next whitespace or the end. So nothing is converted inside a word, or inside a time or an address that has no spaces.

There's one exception. While a parenthesis is open, an emoticon isn't converted if it begins with a `)`, or has only letters, digits or characters outside ASCII before its first `)`. So `(see you at 8)` and `(so sad )-: really)` stay as they are. Any `(` that stays in the text opens a parenthesis, and any `)` that stays closes one. Those in a converted emoticon don't count.

### Older devices
`for_device` replaces every emoji that the table says is too new for the device. All plain text, and every other emoji, arrives unchanged and in order.

A row's own `fallback` comes first. If it picks an emoji that's too new as well, that one is replaced in its turn. With no `fallback` of its own, an emoji that's too new gets the first of these that applies.
1. Another spelling, with more or fewer U+FE0F, that the table lists and the device has.
2. The fallback of the first row that has one and differs from it only in U+FE0F. A fallback that's just a spelling of this same emoji doesn't count. `"name"` gives its own first alias, and not the other row's, even where a simpler emoji exists.
3. A simpler emoji, or else its name. It loses its skin tone or its last joined parts, until it's one that both the table and the device have. So 👩🏽‍🚀 tries 👩‍🚀, 👩🏽, 👩 and then its name. A flag is never simplified.

That also goes for a toned form, and for a row that's reached on the way from another emoji. A name that's sent is always that of the emoji in the text, and an entry that you look up has the fallback that you gave it. An emoji also gets its name if its substitute would merge with the emoji that the device gets beside it, as 🇬🇧 would after a stray 🇦.

### Clashes
A table is refused if `convert_emoticons`, given just one of its names with the colons, or `to_emoji`, given just one of its emoticons, would change that into anything but its own emoji. Every alias counts, in all the capitals that it's read in, with each suffix too if its entry has `tones`, even against its own entry's emoticons, and the order of the rows doesn't matter.

| Alias | Emoticon | The table |
|-|-|-|
| `x` | `:x:` | Clashes, unless both belong to the same entry. |
| `x` | `:X:` | The same, since `:X:` is that name too. |
| `P button` | `:P` | Clashes, since `:P button:` would lose its first word. |
| `vitamin d` | `D:` | Clashes, since `:vitamin D:` would lose its last word. |
| `o` | `>:o:<` | Clashes, since it would become `>⭕<`. |
| `x` | `:\x:` | Clashes, since it would lose its backslash. |
| `P_button` | `:P` | Loads, since `:P` doesn't stand alone in `:P_button:`. |

The error is `:clash(alias, emoticon)`, and its message gives both as the table spells them, so that you can rename one. If there are several clashes, it gives one of them. Any other fault in the table is reported first.

## Limits
**Stored text, when the table changes**
- Adding an alias turns a stored `:alias:` that was plain text into that emoji, since it had no backslash. In the same way, a `:Wave:` that was stored before this package read capitals now comes out as 👋.
- Adding an alias can leave a backslash in stored text. With `ok` for 🙆, the text `:Ok:` is stored as `:\Ok:`. If you then add `OK` for 🆗, `:Ok:` is no longer a name, so it's read back as `:\Ok:`.
- Adding `tones` makes a suffix count. A stored `:wave::skin-tone-4:` that used to come out as `👋:skin-tone-4:` then comes out as 👋🏽.

**Names**
- Only the table's exact spelling is turned into a name. If the table lists 👍 as U+1F44D U+FE0F, `to_names` leaves the usual bare U+1F44D as it is, so stored text can still hold emoji.
- Names side by side can merge into another emoji, since only `for_device` guards against that. With `letter_a` for 🇦 and `us` for 🇺🇸, `:letter_a::us:` becomes Australia's flag and a stray 🇸.
- An unknown name's last colon can open a name, and so cost a known one its emoji. With `ok` and `wave` in the table, `:party_parrot:ok:wave:` becomes `:party_parrot🙆wave:`.
- `to_emoji` takes the backslash out of anything that looks like an escaped name, even a Windows path, and gives no warning. With the alias `books`, `cannot open D:\Books: access denied` becomes `cannot open D:Books: access denied`. The text can't settle which was meant, and stored messages rely on the escape. Text is safe if it's converted to names first: `to_names` writes `D:\\Books:`, and that converts back.

**Emoticons**
- An emoticon that stands alone is converted whatever its writer meant, and that can't be undone. It happens to `D:` in `open D: now`, to `8)` in `8) Eggs`, and to `XD` in `(made in Adobe XD)`. If you don't want that, leave it out of the table.
- Parentheses are counted through one whole text, and no further. An earlier `sorry:(` keeps `nice 8)` as text, even in a later paragraph, and the first `)` in `(great:) see you at 8)` leaves the `8)` to be converted. If you convert a line at a time, a parenthesis from the line before protects nothing.
- A clash is looked for in each name and emoticon by itself. The two can still overlap in a longer text: with the alias `vitamin D` and the emoticon `D:)`, the conversion that you call first decides what `:vitamin D:)` becomes.

**Older devices**
- A simpler emoji can say something else, unless the row has a `fallback`. The lime is 🍋 joined to 🟩, so a device of 15.0 gets a lemon. With the fallback `"name"`, it gets `:lime:`.
- An emoji that's unknown because of an accent, U+FE0E, a stray joiner or an unlisted skin tone passes through `for_device`, and so does a bare text sign such as `🕵` that the table doesn't list that way. An old device may show a box for it.

**Tables**
- An emoji with two tones, such as two people holding hands, needs its own row, since `tones` only puts one, after the first character. `tones` is still accepted on such a row, and gives a sequence that isn't one of Unicode's emoji.
- A version's two parts are whole numbers, even in a JSON number. So 15.10 is newer than 15.1, and 0.60 isn't 0.6.
- Loading a table takes about the time of converting each of its names, toned names and emoticons once. That's slow where very long aliases with spaces in them meet long emoticons: one alias of 200,000 words, with emoticons of 1,000 different sizes, takes about 8 seconds. Words that differ only in capitals are also compared in pairs: 10,000 spellings of one alias, each with its name as an emoticon, take about a second.

## What's proved
These rules are proved for every table that's accepted and every text, whenever the call returns. The laws about whole calls are in proved.stet, and most of the terms that the claims use are in src/proofs/.

- **Whole emoji.** `to_names`, `for_device` and `scan` miss no emoji, and cut none in the places where the rule says that it never ends. `scan` gives each one once, in order, with its entry and its origin.
- **Lookups.** `find` and `named` return each row as it was given, and no entry, name, emoticon or origin comes from anywhere but the rows and their toned forms. A spelling that isn't listed is found by the rule, and never as some other emoji.
- **Names and capitals.** The rules for what `to_names` writes and escapes, and for what `to_emoji` and `named` read, are proved. So is getting the exact text back from its names.
- **Skin tones.** Toned names are read, written and escaped by the rules. A toned form that's spelled exactly is found with its entry, its tone and its version. That it's one whole emoji is checked each time a table is loaded.
- **Emoticons.** The whole rule is proved, with its exception for parentheses.
- **Older devices.** Nothing that the table calls too new is sent, nothing else changes, and nothing merges. An emoji gets its name only if no substitute was found for it, or if that would have merged.
- **Choosing a substitute, in part.** An entry's own `fallback` is obeyed if it's `"name"` or an emoji that the device has. Step 1 is proved. In step 2, one of the fallbacks that count is picked, and is obeyed as the entry's own would be.
- **Clashes.** A table that loads has no clash, and a table is refused for one only if it has one.
- **Panics.** No text makes the package panic by reading out of range, or from the middle of a character.

## What's only tested
The proofs rest on the first three of these.
- Which characters begin an emoji, and which accents stay with one. Both are compared with Unicode's data, the second for every character. Whole emoji are also checked on texts that are built by Unicode's grammar.
- That spellings are compared by dropping U+FE0F and nothing else, and which signs are text.
- Which of two versions is newer.
- That an emoji is found, named and replaced the same before `ﾟ`, `ﾞ` or a non-joiner as before a space. That's compared on drawn texts.
- The rest of choosing a substitute: which fallbacks count in step 2 and that the first is picked, step 3, longer chains of fallbacks, and that the search ends when they lead in a circle. That's compared with a plain model, on drawn tables.
- That no spelling is simplified if another has a fallback that counts, even on the way from another emoji. That's tried on three spellings, with each mix of fallbacks.
- That toned forms come after the rows when a spelling or a substitute is chosen. That's compared with a table that lists them, on drawn tables.
- That a toned form with more or fewer U+FE0F has its origin.
- That a good table is accepted, and which error a bad one gets, apart from the rule on clashes above. A package that refused every table would keep all that's proved.
- Which alias and emoticon a clash's error gives.
- Reading JSON and versions, and that a long text or a large table doesn't take long.
- That the example above prints what it shows. test/readme.sh runs it in a new project.
