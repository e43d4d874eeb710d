# Notes

## Rules that must always hold
1. My message comes back exactly as I wrote it after it's stored as names, even if I typed something that looks like a name, and whatever I typed next to an emoji.
2. A family, a flag, a keycap or an emoji with a skin tone is never cut in the middle.
3. An emoji that the table doesn't know, and any text that isn't converted, reach the reader untouched, capitals included.
4. A word, a time or an address never has an emoticon converted inside it.
5. An older device keeps all that it can show, and is never sent an emoji or a toned form that the table says is too new for it. It gets a simpler emoji wherever it can safely have one, unless the table's fallbacks lead to the name, and it gets the name otherwise.
6. A substitute never merges with its neighbor into some other emoji.
7. A name or an emoticon never means two different emoji. A name gives the same one however I capitalize its letters A to Z, unless the table uses those capitals to tell two emoji apart.
8. A table with a clash never loads, and a table with none is never refused for one. A clash is a name, a toned name or an emoticon that `convert_emoticons` or `to_emoji`, given it by itself in any capitals that it's read in, would turn into anything but its own emoji.
9. A toned name always becomes its own entry's emoji in that tone, as one whole emoji.
10. An emoji is found, named and replaced just the same when `ﾟ`, `ﾞ` or a non-joiner follows it as when a space does.
11. If I give one spelling of an emoji its name or a different emoji as its fallback, no other spelling of it is simplified instead.

## Other rules
- A skin tone that the table gives neither by a row nor by `tones` passes through, and isn't named after its base emoji.
- For `tones`, a keycap is any sequence that begins with a digit, `#` or `*`, since a tone there would cut it in two.
- Two toned forms are the same only if they're spelled the same, U+FE0F included.
- Toned forms come after all the rows, in the order of their entries.
- A toned form that has a row of its own is found as that row, and still tells its tone and the entry with `tones` that it comes from.
- `named` takes an alias, and not a toned name.
- `to_names` names an emoji only if it's spelled exactly as in the table. With one U+FE0F more or fewer, it stays as it is.
- A name is converted wherever it stands, even inside a word or an address.
- Only what the table would read as a name is escaped. So if an alias is added later, a stored `:alias:` that was once plain text becomes that emoji.
- A suffix is read in any capitals, even after an alias that's read only as the table spells it.
- Two entries that differ only in U+FE0F count as two emoji, so one's emoticon can clash with the other's name, and capitals can tell their aliases apart.
- Where two emoticons fit, the longer one wins. An emoticon may have spaces inside it, but not at its ends.
- An emoticon that touches a word or an emoji, as in `great:)`, isn't converted.
- A parenthesis in a converted emoticon, such as `:(`, opens and closes nothing.
- `find`, `scan` and `for_device` accept an emoji with more or fewer U+FE0F than the table's. If it lists several other spellings, the newest counts, or the first of those that tie. A lone sign such as `©` or `❤` is text, even with U+FE0E, an accent or a stray joiner after it, and is left alone unless the table lists it that way.
- A skin tone that follows no emoji, or a flag letter with no partner, is a sequence by itself.
- A stray joiner or accent after an emoji is part of its sequence, which makes the sequence unknown.
- An emoji whose fallbacks lead in a circle gets its name. So does one whose substitute would merge with an emoji that the device gets beside it. Of two substitutes that would merge with each other, the first is kept.
- If a table lists a simpler emoji in several spellings, an older device gets the first that it can show, unless an earlier one has a fallback of its own.
- An entry's own fallback also applies to a toned or joined emoji that simplifies to it.
- A JSON table with a field that isn't known is refused.
