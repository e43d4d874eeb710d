# Notes

## Rules that must always hold
1. My message comes back exactly as I wrote it after it's stored as names, even if I typed something that looks like a name, and whatever I typed next to an emoji.
2. A family, a flag, a keycap or an emoji with a skin tone is never cut in the middle.
3. An emoji that the table doesn't know, and any text that isn't converted, reach the reader untouched, capitals included.
4. A word, a time or an address never has an emoticon converted inside it.
5. An older device keeps all that it can show, and is never sent an emoji or a toned form that the table says is too new for it. It gets a simpler emoji wherever it can safely have one, unless the table's fallbacks lead to the name, and it gets the name otherwise.
6. A substitute never merges with its neighbor into some other emoji.
7. A name or an emoticon never means two different emoji. A name gives the same one however I capitalize its letters A to Z, unless the table uses those capitals to tell two emoji apart.
8. A table with a clash never loads, and a table with none is never refused for one. A clash is a name, a toned name or an emoticon that `convert_emoticons` or `to_emoji`, given it by itself in any capitals that it's read in, would turn into anything but its own emoji.
9. A toned name always becomes its own entry's emoji in that tone, as one whole emoji.
10. An emoji is found, named and replaced just the same when `ﾟ`, `ﾞ` or a non-joiner follows it as when a space does.
11. If I give one spelling of an emoji its name or a different emoji as its fallback, no other spelling of it is simplified instead.

## Other rules
- For `tones`, a keycap is any sequence that begins with a digit, `#` or `*`, since a tone there would cut it in two.
- Two toned forms are the same only if they're spelled the same, U+FE0F included.
- Among themselves, toned forms are in the order of their entries.
- `named` takes an alias, and not a toned name.
- A suffix is read in any capitals, even after an alias that's read only as the table spells it.
- Two entries that differ only in U+FE0F count as two emoji, so one's emoticon can clash with the other's name, and capitals can tell their aliases apart.
- An emoticon may have spaces inside it, but not at its ends.
- If an emoji's newest listed spellings tie, a spelling that isn't listed is taken for the first of them.
- A text sign such as `©` is still text with U+FE0E, an accent or a stray joiner after it.
- A skin tone that follows no emoji, or a flag letter with no partner, is a sequence by itself.
- An emoji whose fallbacks lead in a circle gets its name.
- Of two substitutes that would merge with each other, the first is kept.
- If a table lists a simpler emoji in several spellings, an older device gets the first that it can show, unless an earlier one has a fallback of its own.
- An entry's own fallback also applies to a toned or joined emoji that simplifies to it.
- A JSON table with a field that isn't known is refused.
