# emoji
A Stet package that converts between emoji and short names such as `:wave:`, turns emoticons into emoji, and rewrites text for older devices. You supply the table. A joined sequence, a flag, a keycap or an emoji with a skin tone is always one unit, and if the table doesn't give it whole, it passes through as it is. `ﾟ` (U+FF9F), `ﾞ` (U+FF9E) and the non-joiner (U+200C) are plain text, so an emoji ends before them.

**A name is converted wherever it stands, even inside a word or an address.** `to_emoji` turns `https://example.com/a:wave:b` into `https://example.com/a👋b`. To keep a name as text, escape it with a backslash after its first colon: `https://example.com/a:\wave:b` comes out as `https://example.com/a:wave:b`. `to_names` adds that backslash for you.

Add it to your project with `stet add PATH_TO_THIS_FOLDER chat/emoji`.

```stet
import chat/emoji { Entry, Table, Version }

fn main() {
  emojis = Table([
    Entry { sequence: "👋", aliases: ["wave", "hello"], version: Version(0, 6), tones: Version(1) },
    Entry { sequence: "🙂", aliases: ["smile"], version: Version(1), emoticons: [":)"] },
  ])

  stored = emojis.to_names("👋🏽 type :wave:")
  Console.print(stored)                                   // :wave::skin-tone-4: type :\wave:
  Console.print(emojis.to_emoji(stored))                  // 👋🏽 type :wave:
  Console.print(emojis.convert_emoticons("f(x:) :)"))     // f(x:) 🙂
  Console.print(emojis.for_device("👋🏽🙂", Version(0, 6)))  // 👋:smile:
}
```

demo/main.stet follows a chat message from the keyboard to three devices.

| Call | What it does |
|-|-|
| `Table(entries)`, `Table.from_json(source)` | Checks and indexes a table. It fails on a row that's unusable or ambiguous, or on a clash, and says why. |
| `to_names(text)` | Replaces emoji with names. Text that would be read as a name gets a backslash, as in `:\wave:`. |
| `to_emoji(text)` | Replaces names, in any capitals from A to Z, with emoji, and removes those backslashes. |
| `convert_emoticons(text)` | Replaces each emoticon that stands between spaces or the ends of the text. Any of `.,!?)` may follow it. One such as `8)`, `B)` or `)-:` is left alone while a parenthesis is open, as in `(see you at 8)`. |
| `for_device(text, version)` | Replaces each emoji that's newer than `version` with a simpler one or its name. Show the result, but don't store it. |
| `scan(text)` | Lists every emoji, with its byte offset, its entry if it has one, and its origin if it's a toned form. |
| `find(sequence)`, `named(alias)` | Looks up one entry. `named` reads capitals as `to_emoji` does. |
| `origin_of(sequence)` | Looks up a toned form's tone, and the entry that it comes from. |
| `Version(13, 1)`, `Version.read("13.1")` | Makes a version. `read` returns none if the text is not one. |

## The table
In JSON it's an array of objects with these fields, as in demo/emoji.json.

| Field | What it holds |
|-|-|
| `sequence` | One whole emoji or symbol, and so with no `ﾟ`, `ﾞ` or non-joiner in it. |
| `aliases` | One or more names, with no colon, backslash, emoji or symbol such as `°` or `™` in them. All are read, and the first is written. |
| `version` | The version of Unicode Emoji in which it appeared, such as `"13.1"`. |
| `emoticons` | Optional, such as `[":)", ":-)"]`. |
| `fallback` | Optional. `{"emoji": "😕"}` picks another entry for older devices, and `"name"` always gives them the name. In Stet, write `:emoji("😕")` or `:name`. |
| `tones` | Optional. The version in which its skin tones appeared, such as `"1.0"`. See Skin tones, below. |

With no `fallback` of its own, an emoji that's too new gets the first of these that applies.
1. Another spelling, with more or fewer U+FE0F, that the table lists and the device has.
2. The fallback of the first row that has one and differs from it only in U+FE0F. A fallback that's just a spelling of this same emoji doesn't count. `"name"` gives its own first alias, and not the other row's, even where a simpler emoji exists.
3. A simpler emoji, or else its name. It loses its skin tone or its last joined parts, until it's one that both the table and the device have. So 👩🏽‍🚀 tries 👩‍🚀, 👩🏽, 👩 and then its name. A flag is never simplified.

That also goes for a toned form, and for a row that's reached on the way from another emoji. A name that's sent is always that of the emoji in the text, and an entry that you look up has the fallback that you gave it. An emoji also gets its name if its substitute would merge with the emoji beside it, as 🇬🇧 would after a stray 🇦.

### Capitals
In a name, and in a toned name's suffix, the letters A to Z count the same as a to z. So `:Wave:` and `:WAVE:` are 👋, and `named("ok_hand")` finds the alias `OK_hand`. **Every other character has to match exactly,** so `Ç` isn't `ç`. So does an emoticon, since `:D` and `:d` are different faces.

If two emoji have aliases that differ only in those capitals, these aliases are read only as the table spells them. With `OK` for 🆗 and `ok` for 🙆, `:Ok:` is plain text.

A name is written as the table spells it, and text that isn't converted keeps its capitals. `to_names` escapes a name in any capitals that would be read, as in `:\Wave:`. A `:Wave:` that was stored before this package read capitals has no backslash, and now comes out as 👋.

### Skin tones
An entry with `tones` also stands for five *toned forms*. Tones 2 to 6 are 🏻, 🏼, 🏽, 🏾 and 🏿. The tone goes after the sequence's first character, and takes the place of a U+FE0F there.

**Adding `tones`, like adding an alias, changes how stored text is read.** A stored `:wave::skin-tone-4:` that used to come out as `👋:skin-tone-4:` then comes out as 👋🏽.

A *toned name* is any of the entry's names, directly followed by one suffix, from `:skin-tone-2:` to `:skin-tone-6:`. It's read as the toned form, and a toned form that's spelled exactly is written that way, with the first alias. Anywhere else a suffix is plain text, unless the table has it as an alias. Text that would be read as a suffix is escaped as a name is.

| Text | As names, if 👋 has `tones` and 👍 doesn't |
|-|-|
| `👋🏽` | `:wave::skin-tone-4:` |
| `👋:skin-tone-4:` | `:wave::\skin-tone-4:` |
| `👍:skin-tone-4:` | `:+1::skin-tone-4:` |

In all else a toned form counts as a row at the end of the table, with `tones` as its version, and no emoticon or fallback of its own. So it's found with more or fewer U+FE0F, it's simplified for an older device, and it can be a substitute or a fallback. A device that needs a name gets the entry's first alias, with no suffix.

`find`, and a scan's `entry`, give that row, so its `version` is the toned form's own. `origin_of`, and a scan's `origin`, give an `Origin`, whose `base` is the entry that it comes from, and whose `tone` is from 2 to 6.

If the table also lists a toned form, spelled exactly, that row's name, version and fallback win. The toned name is still read, and the form still has its origin.

A table that uses `tones` is also refused in these cases.

| Error | Cause |
|-|-|
| `:tones_too_old(sequence)` | An entry's `tones` is older than its `version`. |
| `:cannot_take_tones(sequence)` | An entry with `tones` begins with a keycap or a flag letter, or has a skin tone already. Beyond that, the table is trusted on which emoji take tones. |
| `:repeated_toned_form(form)` | Two entries would give the same toned form, as ✌ would with and without U+FE0F. |
| `:reserved_alias(alias)` | One of `skin-tone-2` to `skin-tone-6`, in any capitals, is an alias of anything but that very tone, listed by itself. |
| `:clash(alias, emoticon)` | A toned name that's made from `alias` clashes with an emoticon, as below. |

### Clashes
A table is refused if `convert_emoticons`, given just one of its names with the colons, or `to_emoji`, given just one of its emoticons, would change that into anything but its own emoji. Every alias counts, in all the capitals that it's read in, with each suffix too if its entry has `tones`, even against its own entry's emoticons, and the order of the rows doesn't matter.

| Alias | Emoticon | The table |
|-|-|-|
| `x` | `:x:` | Clashes, unless both belong to the same entry. |
| `x` | `:X:` | The same, since `:X:` is that name too. |
| `P button` | `:P` | Clashes, since `:P button:` would lose its first word. |
| `vitamin d` | `D:` | Clashes, since `:vitamin D:` would lose its last word. |
| `o` | `>:o:<` | Clashes, since it would become `>⭕<`. |
| `x` | `:\x:` | Clashes, since it would lose its backslash. |
| `P_button` | `:P` | Loads, since `:P` doesn't stand alone in `:P_button:`. |

The error is `:clash(alias, emoticon)`, and its message gives both as the table spells them, so that you can rename one. If there are several clashes, it gives one of them. Any other fault in the table is reported first.

## Limits
- An emoji with two tones, such as two people holding hands, needs its own row, since `tones` only puts one, after the first character.
- `to_emoji` takes the backslash out of anything that looks like an escaped name, even a Windows path, and gives no warning. With the alias `books`, `cannot open D:\Books: access denied` becomes `cannot open D:Books: access denied`. The text can't settle which was meant, and stored messages rely on the escape. Text is safe if it's converted to names first: `to_names` writes `D:\\Books:`, and that converts back.
- An emoticon that's also a whole word is converted, as in `open D: now` or `8) Eggs`. If you don't want that, leave it out of the table.
- An emoji that's unknown because of an accent, U+FE0E, a stray joiner or an unlisted skin tone passes through `for_device`, and so does a bare text sign such as `🕵` that the table doesn't list that way. An old device may show a box for it.
- A version's two parts are whole numbers, even in a JSON number. So 15.10 is newer than 15.1, and 0.60 isn't 0.6.
- A clash is looked for in each name and emoticon by itself. The two can still overlap in a longer text: with the alias `vitamin D` and the emoticon `D:)`, the conversion that you call first decides what `:vitamin D:)` becomes.
- Loading a table takes about the time of converting each of its names, toned names and emoticons once. That's slow where very long aliases with spaces in them meet long emoticons: one alias of 200,000 words, with emoticons of 1,000 different sizes, takes about 8 seconds. Words that differ only in capitals are also compared in pairs: 10,000 spellings of one alias, each with its name as an emoticon, take about a second.

## What's proved
These hold for every table that's accepted and every text, whenever the call returns. The laws about whole calls are in proved.stet, and the terms that the claims use are in src/proofs/.

They rest on a few things that are only tested: which characters are emoji, accents or text signs such as `©`, which spellings count as the same emoji, and which of two versions is newer.

**Sequences**
- `to_names` and `for_device` look at every emoji in a text, and never cut one. A sequence never ends before a skin tone, a joiner, an emoji or text selector, a keycap's frame or a flag's tag, nor between a joiner and the emoji that it joins, nor between the two letters of a flag.
- `scan` lists each of those sequences once, in order, with its entry and its origin. It leaves out only a text sign that the table doesn't list.

**Lookups**
- `find` and `named` return each row as it was given, and the table has no entry, name or emoticon that isn't in a row, apart from the toned forms, their names, and names in other capitals.
- A toned form that's spelled exactly is found with its entry and its tone, and with `tones` as its version unless it has a row of its own. Only what's found as a toned form has an origin.
- An emoji with more or fewer U+FE0F than the table's is found as the newest of its listed spellings, unless it's a text sign. It's never found as some other emoji.

**Names**
- Converting to names and back with the same table restores the text exactly.
- `to_names` replaces each whole sequence that's spelled as in the table with its first alias, and any other toned form with its first toned name. It copies all the rest, unknown emoji included.
- `to_names` adds a backslash only to text that could be read as a name or as a toned name's suffix, or as one that's already escaped.
- `to_emoji` and `named` read each alias as its own row's emoji, in any capitals from A to Z. Where only capitals tell two emoji's aliases apart, they have to match exactly. No other word is read as an alias.
- `to_emoji` goes from left to right, so of two names that share a colon, only the first is converted: `:wave:hello:` becomes `👋hello:`.
- Text that isn't converted keeps its capitals, even if it's a word between colons, or a name that loses its backslash.
- Each toned name is read as its own entry's emoji in that tone, whatever its suffix's capitals and whatever follows it. That the toned form is one whole emoji is checked each time a table is loaded.

**Emoticons**
- `convert_emoticons` goes from left to right, replaces the longest emoticon that stands alone, and copies all the rest. In any script, standing alone means that whitespace or the start of the text comes before it, and only `.,!?)` come between it and the next whitespace or the end, with the exception below. So nothing is converted inside a word, or inside a time or an address that has no spaces.
- While a parenthesis is open, an emoticon isn't converted if it begins with a `)`, or has only letters, digits or characters outside ASCII before its first `)`. So `(Apt 8)` and `(so sad )-: really)` stay as they are. Any `)` that stays in the text closes a parenthesis, even the one in `great:)`.
- Any other emoticon that stands alone is converted, whatever its writer meant, as `D:` would be in `open D: now`, and `XD` in `(made in Adobe XD)`.
- Each emoticon becomes its own row's emoji, so none means two, and nothing else is taken for one.

**Clashes**
- `convert_emoticons` leaves a name or a toned name that's sent by itself as it is, or turns it into its own emoji, in any capitals that it's read in.
- `to_emoji` leaves an emoticon that's sent by itself as it is, or turns it into its own emoji.
- A table is refused for a clash only if it has one. Which alias and emoticon the error gives is only tested.

**Older devices**
- If you scan what `for_device` returns, no emoji in it is listed as too new, or is a toned form that's too new.
- All plain text, and each emoji that isn't too new, arrives unchanged and in order.
- Each emoji that's sent, kept or substituted, is still one whole emoji where it stands, so nothing merges.
- An emoji gets its name only if no substitute was found for it, or if that would have merged with what the device gets beside it.
- An entry's own `fallback` is chosen if it's `"name"` or an emoji that the device has.
- For an entry with no `fallback`, another spelling is chosen if the device has one. If it has none, and other spellings have fallbacks that count, one of those is picked, and is chosen as the entry's own would be. Which fallbacks count, that the first is picked, and finding any other substitute are only tested.

No text makes the package panic by reading out of range, or from the middle of a character.

## What's only tested
- Which characters begin an emoji, and which accents stay with one. Both are compared with Unicode's data, the second for every character. Whole emoji are also checked on texts that are built by Unicode's grammar.
- That an emoji is found, named and replaced the same before `ﾟ`, `ﾞ` or a non-joiner as before a space. That's compared on drawn texts.
- Which substitute is chosen, and that the search ends when fallbacks lead in a circle. That's compared with a plain model, on drawn tables.
- That no spelling is simplified if another has a fallback that counts, even on the way from another emoji. That's tried on three spellings, with each mix of fallbacks.
- That toned forms come after the rows when a spelling or a substitute is chosen. That's compared with a table that lists them, on drawn tables.
- That a toned form with more or fewer U+FE0F has its origin.
- That spellings are compared by dropping U+FE0F and nothing else, and which signs are text.
- That a good table is accepted, and which error a bad one gets, apart from the rule on clashes above. A package that refused every table would keep all that's proved.
- Reading JSON, reading and comparing versions, and that a long text or a large table doesn't take long.
